import ./helpers { day, exclusive, promise, right, shared }
import ./start_day { StartDay }

// An exclusive year in print from March 2027, of feature 1 in counties 1 and 2.
fn year_pitch() -> Pitch {
  Pitch {
    features: [FeatureId(1)],
    counties: [CountyId(1), CountyId(2)],
    offer: Offer { start: day("2027-03-01"), months: 12, media: :print, is_exclusive: true },
  }
}

fn against(taken: [Terms]) -> List<Promise> { taken.map(terms => promise(1, right([2], terms))) }

test "with nothing in its way, a pitch is available" {
  expect year_pitch().verdict([]) == :available
  expect year_pitch().verdict(against([exclusive("2026-01-01", "2027-02-28")])) == :available
  expect year_pitch().verdict(against([exclusive("2028-03-01", "")])) == :available
}

test "a deal that begins on the term's last day is in the way" {
  expect year_pitch().verdict(against([shared("2028-02-29", "2028-03-31")]))
    == :opens(day("2028-04-01"))
}

test "a gap is offered only if the whole term fits in it" {
  current = exclusive("2027-01-01", "2027-06-30")
  expect year_pitch().verdict(against([exclusive("2028-07-01", ""), current]))
    == :opens(day("2027-07-01"))

  expect year_pitch().verdict(against([exclusive("2028-06-30", "2028-12-31"), current]))
    == :opens(day("2029-01-01"))

  expect year_pitch().verdict(against([exclusive("2028-06-30", ""), current])) == :blocked
}

test "an open-ended offer waits for the last deal to end" {
  var pitch = year_pitch()
  pitch.offer.months = none
  expect pitch.verdict(against([shared("2090-01-01", "2090-01-31")])) == :opens(day("2090-02-01"))
}

test "a bundle opens when all its features are clear together" {
  pitch = Pitch { ..year_pitch(), features: [FeatureId(1), FeatureId(2)] }
  promises = [
    promise(1, right([1], exclusive("2027-01-01", "2027-06-30"))),
    promise(2, right([2], exclusive("2028-04-01", "2028-09-30"), feature: 2)),
  ]

  // Alone, the first feature opens in July and the second is available now.
  expect pitch.verdict(promises) == :opens(day("2028-10-01"))
}

test "the obstacles are the deals between the asked start and the opening" {
  taken = [
    exclusive("2026-01-01", "2027-02-28"),
    exclusive("2027-03-01", "2027-06-30"),
    exclusive("2027-03-01", "2027-06-30", media: :online),
    exclusive("2028-06-01", "2028-12-31"),
    exclusive("2030-01-01", ""),
  ]

  promises = against(taken)
  verdict = year_pitch().verdict(promises)
  expect verdict == :opens(day("2029-01-01"))
  expect year_pitch().obstacles(verdict, promises) == [promises[1], promises[3]]
}

// March 1, 2027 is a Monday as well as a 1st.
fn year_from(starts_on: StartDay) -> Pitch {
  Pitch { ..year_pitch(), offer: Offer { ..year_pitch().offer, starts_on } }
}

fn verdicts(taken: [Terms]) -> List<Verdict> {
  StartDay.all.map(kind => year_from(kind).verdict(against(taken)))
}

fn opens(text: Str) -> Verdict { :opens(day(text)) }

test "an opening moves on to a day of the chosen kind, unless it's on one" {
  expect verdicts([exclusive("2027-01-01", "2028-01-14")])
    == [opens("2028-01-15"), opens("2028-01-17"), opens("2028-02-01")]
  expect verdicts([exclusive("2027-01-01", "2027-10-31")]).all(it => it == opens("2027-11-01"))
}

test "a term that no longer fits its gap from the later day waits for the next, or is blocked" {
  current = exclusive("2027-01-01", "2027-05-31")
  taken = [current, exclusive("2028-06-06", "2028-08-31")]
  expect verdicts(taken) == [opens("2027-06-01"), opens("2028-09-04"), opens("2027-06-01")]
  expect year_from(:monday).obstacles(opens("2028-09-04"), against(taken)) == against(taken)
  expect verdicts([current, exclusive("2028-06-06", "")])[1] == :blocked
  expect verdicts([current, exclusive("2028-06-07", "")])[1] == opens("2027-06-07")
}

test "a pitch is blocked if the calendar has no day of its kind left" {
  expect verdicts([exclusive("2027-01-01", "9999-12-27")])
    == [opens("9999-12-28"), :blocked, :blocked]
}

type DayOffset = Int where 0 <= it <= 200

test "the search agrees with trying every day in turn" (
  deals: [(DayOffset, DayOffset, Bool)],
  is_exclusive: Bool,
  starts_on: StartDay,
) {
  base = day(if starts_on == :first_of_month { "2027-01-01" } else { "2027-01-25" })
  after = List.filled_by(500, n => base.plus_days(n) else panic("that's within the calendar"))
  offer = Offer { start: base, starts_on, months: 1, media: :print, is_exclusive }
  taken = deals.map(((from, days, is_sole)) => Terms {
    first: after[from],
    last: after[from + days / 8],
    media: :both,
    is_exclusive: is_sole,
  })

  expected = after.filter(start => starts_on.allows(start)).first_where(start => {
    dates = start.through(calendar.last_day(start, 1))
    taken.all(terms => {
      not (is_exclusive or terms.is_exclusive)
        or dates.all(date => date < terms.first or date > terms.last)
    })
  }) else panic("every deal ends")

  expect Pitch { ..year_pitch(), offer }.verdict(against(taken))
    == if expected == base { :available } else { :opens(expected) }
}

test "a county is clear only if the whole term is, from the offer's own start" {
  clear = [
    exclusive("2026-01-01", "2027-02-28"),
    exclusive("2026-01-01", "2027-03-01"),
    shared("2028-02-29", ""),
    shared("2028-03-01", ""),
    exclusive("2027-03-01", "", media: :online),
  ].map(terms => year_pitch().clear_counties(against([terms])).map(id => Int(id)))

  expect clear == [[1, 2], [1], [1], [1, 2], [1, 2]]
}
