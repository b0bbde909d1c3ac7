// Turns the daily pattern and any announced rush into what the foreground is expected to use from
// now on.
import ./announcement { Announcement }
import ./budget { Gain }
import ./ledger { Rate, units_per_busy_ms }
import ./pattern { Pattern, Sample, quarter_at, quarter_ms, quarters_per_day }

// The foreground is taken to go on as it is for this long. That lets background work have what's
// overflowing right now, even at a time when the pattern expects a rush.
const lead_ms = 60_000

// A time of day that hasn't been watched may hold the rush, so it's expected to use this many times
// what it earns.
pub const unknown_factor = 2

// Jobs leave what this many quarters of an hour need, after the current one. With a whole week,
// they can't spend at the weekend what the working days will use.
pub const horizon = 7 * quarters_per_day

// Jobs with no allowance left look a day further ahead, or they'd spend tonight what tomorrow's
// forecast needs, and leave nothing for tomorrow's allowances.
pub const horizon_for_others = horizon + quarters_per_day

// All that a forecast is made from.
pub data Basis {
  pattern: read Pattern,
  announced: Announcement?,
  rate: Rate,  // what the server earns
  now: Moment,
  recent: Sample? = none,  // what the foreground has just been doing, if a run is watching
}

// A period of time, and the units that the foreground is expected to use in it.
pub data Stretch { ms: Int, used: Int }

// The load that's been announced for this very quarter of an hour, or else 0.
spec fn announced_load(announced: Announcement?, quarter: Int) -> Int {
  rush = announced else return 0
  since_start_ms = quarter * 900_000 - rush.start.ms()
  if 0 <= since_start_ms < rush.hours * 3_600_000 { rush.load } else { 0 }
}

// Whether a stretch is this quarter of an hour at its busiest, or twice the earnings if it's
// unknown, or else as announced if that's more.
spec fn is_busiest(stretch: Stretch, basis: Basis, quarter: Int) -> Bool {
  loads = basis.pattern.remembered(quarter)
  least = announced_load(basis.announced, quarter) * 900_000
  stretch.ms == 900_000
    and if loads.is_empty() {
      stretch.used == max(2 * basis.rate * 900_000, least)
    } else {
      (every load in loads { stretch.used >= load * 900_000 })
        and (any load in loads { stretch.used == max(load * 900_000, least) })
    }
}

// Whether the stretches last until the quarter ends, and together are as busy as it has ever been.
spec fn finish_quarter(stretches: [Stretch], basis: Basis) -> Bool {
  left_ms = (quarter_at(basis.now) + 1) * 900_000 - basis.now.ms()
  stretches.sum(stretch => stretch.ms) == left_ms
    and every load in basis.pattern.remembered(quarter_at(basis.now)) {
      stretches.sum(stretch => stretch.used) >= load * left_ms
    }
}

// Whether the stretches have all that's been announced for the rest of this quarter, and whatever
// it has fallen short of that while it was watched.
spec fn finish_announced(stretches: [Stretch], basis: Basis) -> Bool {
  quarter = quarter_at(basis.now)
  load = announced_load(basis.announced, quarter)
  past_ms = basis.now.ms() - quarter * 900_000
  short = if basis.pattern.seen_in(quarter) is some(seen) {
    max(load * min(seen.watched_ms, past_ms) - 6000 * seen.busy_ms, 0)
  } else {
    0
  }

  stretches.sum(stretch => stretch.used) >= load * (900_000 - past_ms) + short
}

// Returns stretches for the rest of this quarter of an hour, and then one for each of `quarters`
// more.
pub fn forecast(basis: Basis, quarters: Size) -> List<Stretch> {
  spec later = result.size - quarters
  claim later > 0 and finish_quarter(result[..later], basis)
  claim later > 0 and finish_announced(result[..later], basis)
  claim later > 0 and every at in later..result.size {
    is_busiest(result[at], basis, quarter_at(basis.now) + 1 + at - later)
  }

  claim later > 0 and result[..later] == rest_of_quarter(basis)
  claim later > 0 and every at in later..result.size {
    result[at].used == 900_000 * expected_load(basis, quarter_at(basis.now) + 1 + at - later)
  }

  claim every stretch in result { stretch.ms >= 0 and stretch.used >= 0 }
  claim quarters * 900_000 < result.sum(stretch => stretch.ms) <= (quarters + 1) * 900_000

  var stretches = rest_of_quarter(basis)
  for ahead in 1..=quarters {
    load = expected_load(basis, quarter_at(basis.now) + ahead)
    stretches.push(Stretch { ms: quarter_ms, used: load * quarter_ms })
  }

  stretches
}

// An announcement never lowers the use that's expected, and changes none outside its own hours.
pub proof fn raises_only_its_hours(basis: Basis, rush: Announcement, quarters: Size) {
  spec usual = forecast(Basis { ..basis, announced: none }, quarters)
  spec raised = forecast(Basis { ..basis, announced: rush }, quarters)
  spec later = usual.size - quarters
  claim raised.size == usual.size
  claim every at in 0..usual.size {
    begins_ms = (quarter_at(basis.now) + max(at + 1 - later, 0)) * 900_000
    is_announced = rush.start.ms() <= begins_ms < rush.start.ms() + rush.hours * 3_600_000
    raised[at].ms == usual[at].ms
      and raised[at].used >= usual[at].used
      and (is_announced or raised[at].used == usual[at].used)
  }

  raises_this_quarter(basis, rush)
}

proof fn raises_this_quarter(basis: Basis, rush: Announcement) {
  spec usual = rest_of_quarter(Basis { ..basis, announced: none })
  spec raised = rest_of_quarter(Basis { ..basis, announced: rush })
  claim raised.size == usual.size
  claim every at in 0..usual.size {
    raised[at].ms == usual[at].ms and raised[at].used >= usual[at].used
  }

  claim rush.covers(quarter_at(basis.now)) or raised == usual
}

pub fn gains(stretches: [Stretch], rate: Rate) -> List<Gain> {
  claim result.size == stretches.size
  claim every at, stretch in stretches { result[at] + stretch.used == rate * stretch.ms }

  stretches.map(stretch => rate * stretch.ms - stretch.used)
}

// An announcement is of the foreground's whole use, so it isn't added to what's usual.
fn expected_load(basis: Basis, quarter: Int) -> Int {
  claim result == max(
    basis.pattern.expected(quarter) else (2 * basis.rate),
    announced_load(basis.announced, quarter),
  )
  claim is_busiest(Stretch { ms: 900_000, used: result * 900_000 }, basis, quarter)

  usual: Int = basis.pattern.expected(quarter) else (unknown_factor * basis.rate)
  if basis.announced is some(rush) and rush.covers(quarter) { max(usual, rush.load) } else { usual }
}

fn rest_of_quarter(basis: Basis) -> List<Stretch> {
  claim result.size > 0 and finish_quarter(result, basis)
  claim finish_announced(result, basis)
  claim every stretch in result { stretch.ms >= 0 and stretch.used >= 0 }

  quarter = quarter_at(basis.now)
  load = expected_load(basis, quarter)
  past_ms = basis.now.ms().floor_mod(quarter_ms)
  left_ms = quarter_ms - past_ms

  // A rush may begin late in its quarter, so what was due by now and hasn't come is still expected.
  overdue = if basis.pattern.seen_in(quarter) is some(seen) {
    max(load * min(seen.watched_ms, past_ms) - units_per_busy_ms * seen.busy_ms, 0)
  } else {
    0
  }

  due = load * left_ms + overdue
  spec least = announced_load(basis.announced, quarter)
  prove least * left_ms <= load * left_ms
  prove if basis.pattern.seen_in(quarter) is some(seen) {
    least * min(seen.watched_ms, past_ms) <= load * min(seen.watched_ms, past_ms)
  }

  current = basis.recent else return [Stretch { ms: left_ms, used: due }]

  // A lull before this quarter began says nothing about a rush that's due in it.
  first_ms = min(lead_ms, min(past_ms, left_ms))
  first = Stretch { ms: first_ms, used: current.load() * first_ms }
  rest_ms = left_ms - first_ms
  [first, Stretch { ms: rest_ms, used: max(due - first.used, load * rest_ms) }]
}
