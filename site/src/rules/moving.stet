// Which of the deals that follow a paper move with it when its territory is redrawn.
import time { Date }
import ./terms { Terms }

pub table Moving | label: Str {
  every_deal     | "All"
  unended        | "Those that haven’t ended"
  no_deal        | "None"
}

pub fn Moving.takes(self, terms: Terms, today: Date) -> Bool {
  claim result == (self == :every_deal or (self == :unended and not (terms.last < today)))

  match self {
    :every_deal => true
    :unended => terms.last >= today
    :no_deal => false
  }
}
