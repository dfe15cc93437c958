// Each kind of id is its own type, so one can't be used in place of another.
pub type CountyId = distinct Int
pub type FeatureId = distinct Int
pub type PaperId = distinct Int
pub type DealId = distinct Int
