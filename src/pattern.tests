const noon = 48

// Watches the quarter that begins at noon a minute at a time, with this percentage of one processor
// busy.
fn Pattern.watch(edit self, day: Int, percent: Int, minutes: Int = 15) {
  for _ in 0..minutes {
    @learn(day * quarters_per_day + noon, Sample { watched_ms: 60_000, busy_ms: 600 * percent })
  }
}

fn load_of(percent: Int) -> Int { 60 * percent }

test "a time of day is learned after five minutes of watching, and no other is" {
  var pattern = Pattern()
  pattern.watch(0, 50, minutes: 4)
  expect pattern.expected(noon) is none
  pattern.watch(0, 100, minutes: 1)
  expect pattern.expected(noon + quarters_per_day) == load_of(60)
  expect pattern.expected(noon + 1) is none and pattern.quarters_learned() == 1
}

test "a glimpse of a burst isn't taken for a habit" {
  var pattern = Pattern()
  pattern.watch(0, 10)
  pattern.watch(1, 200, minutes: 1)
  pattern.watch(2, 10)
  expect pattern.expected(noon) == load_of(10)
}

test "a rush is remembered until the same day of the next week is over" {
  var pattern = Pattern()
  pattern.watch(0, 150)
  for day in 1..=7 { pattern.watch(day, 10) }
  expect pattern.expected(noon) == load_of(150)
  pattern.watch(8, 10)
  expect pattern.expected(noon) == load_of(10)
}

test "a clock that's set far ahead and back again loses nothing" {
  var pattern = Pattern()
  pattern.watch(0, 150)
  pattern.watch(1_000_000, 10)
  pattern.watch(-1, 10)
  expect pattern.expected(noon) == load_of(150)
}

test "the expected load is the highest of today and the seven days before" (percents: List<u8>) {
  var pattern = Pattern()
  for day, percent in percents { pattern.watch(day, percent) }
  expect pattern.expected(noon) == percents.last_items(8).max().map(percent => load_of(percent))
}

test "nothing is learned from an instant, a long gap or a counter that jumped" {
  expect Sample.from_usage(Usage { elapsed_ms: 0, busy_ms: 10 }) is none
  expect Sample.from_usage(Usage { elapsed_ms: 3_600_000, busy_ms: 10 }) is none
  expect Sample.from_usage(Usage { elapsed_ms: 1000, busy_ms: 1_000_000_000 }) is none
  expect Sample.from_usage(Usage { elapsed_ms: 1000, busy_ms: 10 }) is not none
}
