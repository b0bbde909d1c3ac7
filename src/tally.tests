const backup = Mark.name("backup")
const crawl = Mark.name("crawl")
const midnight = Moment.epoch() + 24h * 20_000

fn charge(mark: Mark, busy_ms: Int) -> Charge { Charge { mark, busy_ms } }

test "each mark's use adds up through the day" {
  var tally = Tally {}
  tally.add([charge(backup, 100), charge(crawl, 7), charge(backup, 20)], midnight)
  tally.add([charge(backup, 3)], midnight + 24h - 1ms)
  expect tally.used(backup, midnight + 12h) == 123 * units_per_busy_ms
  expect tally.used(crawl, midnight + 12h) == 7 * units_per_busy_ms
  expect tally.used(:name("report"), midnight + 12h) == 0
}

test "the count starts from zero whenever the date changes, even backwards" {
  var tally = Tally {}
  tally.add([charge(backup, 100), charge(crawl, 7)], midnight)
  other_day = midnight + each(24h, 24h * 365, -1ms)
  expect tally.used(backup, other_day) == 0
  tally.add([charge(backup, 3)], other_day)
  expect tally.used(backup, other_day) == 3 * units_per_busy_ms
  expect tally.used(crawl, other_day) == 0
}
