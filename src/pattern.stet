// The foreground's daily pattern: how busy it has been in each quarter of an hour of the UTC day.
//
// A quarter is one quarter of an hour on one date. Its time of day comes round again every day.
import json { Json }
import ./ledger { BusyMs, ElapsedMs, Usage, units_per_busy_ms }

pub const quarter_ms = 15 * 60_000
pub const quarters_per_day = 96

// With a whole week, a quiet weekend doesn't erase Monday's rush.
const days_remembered = 7

// A glimpse of a quarter says too little about the rest of it.
const least_watched_ms = quarter_ms / 3

// Over a longer gap between readings, there's no telling when the work was done.
const longest_sample_ms = 120_000

pub const max_processors = 8192

// Units used per millisecond, so it compares directly with an earning rate.
pub type Load = Int where 0 <= it <= max_processors * units_per_busy_ms

// The foreground's processor time over a period that was watched.
pub data Sample { watched_ms: ElapsedMs, busy_ms: BusyMs }
  where watched_ms > 0 and busy_ms <= watched_ms * max_processors

// Returns none if nothing can be learned from this usage.
pub fn Sample.from_usage(usage: Usage) -> Sample? {
  if usage.elapsed_ms == 0 or usage.elapsed_ms > longest_sample_ms { return none }
  if usage.busy_ms > usage.elapsed_ms * max_processors { return none }
  Sample { watched_ms: usage.elapsed_ms, busy_ms: usage.busy_ms }
}

// The average load, rounded up.
pub fn Sample.load(self) -> Load {
  claim (result - 1) * @watched_ms < @busy_ms * units_per_busy_ms <= result * @watched_ms

  (@busy_ms * units_per_busy_ms).ceil_div(@watched_ms)
}

// Numbers the quarters of an hour since 1970.
pub fn quarter_at(time: Moment) -> Int {
  claim result * 900_000 <= time.ms() < (result + 1) * 900_000

  time.ms().floor_div(quarter_ms)
}

// What was seen of one quarter.
data Visit { quarter: Int, sample: Sample }

// `earlier` has the loads of the days before the latest visit, oldest first.
data TimeOfDay { earlier: List<Load> = [], latest: Visit? = none }

fn TimeOfDay.loads(self) -> List<Load> {
  if @latest is some(visit) and visit.sample.watched_ms >= least_watched_ms {
    return @earlier + [visit.sample.load()]
  }

  @earlier
}

fn TimeOfDay.learn(edit self, quarter: Int, sample: Sample) {
  if @latest is some(visit) and visit.quarter == quarter {
    @latest = Visit { quarter, sample: visit.sample.plus(sample) }
  } else {
    @earlier = copy @loads().last_items(days_remembered)
    @latest = Visit { quarter, sample }
  }
}

fn Sample.plus(self, other: Sample) -> Sample {
  Sample { watched_ms: @watched_ms + other.watched_ms, busy_ms: @busy_ms + other.busy_ms }
}

// The saved file has its own name for the list, so the report of a damaged one uses that too.
pub type Pattern { times_of_day: List<TimeOfDay> }
  where times_of_day.size == quarters_per_day, `breaks a rule on "slots"`

pub Pattern is Json { times_of_day as "slots" }

pub fn Pattern.new() -> Pattern {
  Pattern { times_of_day: List.filled(quarters_per_day, TimeOfDay {}) }
}

// The loads at this time of day, oldest first. The latest day counts after five minutes' watching.
pub spec fn Pattern.remembered(self, quarter: Int) -> [Load] {
  time_of_day = @times_of_day[quarter.floor_mod(96)]
  visit = time_of_day.latest else return time_of_day.earlier
  if visit.sample.watched_ms >= 300_000 {
    time_of_day.earlier + [visit.sample.load()]
  } else {
    time_of_day.earlier
  }
}

// The same, for the week before this very quarter of an hour.
spec fn Pattern.week_before(self, quarter: Int) -> [Load] {
  if @seen_in(quarter) is none { return @remembered(quarter).last_items(7) }
  @times_of_day[quarter.floor_mod(96)].earlier
}

pub fn Pattern.learn(edit self, quarter: Int, sample: Sample) {
  // The sample is added to its quarter, and the week before that is still remembered.
  spec before = (old self).seen_in(quarter)
  spec week = (old self).week_before(quarter)
  claim @seen_in(quarter) is some(seen)
    and seen.watched_ms == (before?.watched_ms else 0) + sample.watched_ms
    and seen.busy_ms == (before?.busy_ms else 0) + sample.busy_ms
    and @remembered(quarter) == if seen.watched_ms >= 300_000 { week + [seen.load()] } else { week }

  // No other time of day changes.
  claim every other: Int {
    if other.floor_mod(96) != quarter.floor_mod(96) {
      @remembered(other) == (old self).remembered(other)
        and @seen_in(other) == (old self).seen_in(other)
    }
  }

  @times_of_day[quarter.floor_mod(quarters_per_day)].learn(quarter, sample)
}

// The highest load that's remembered for this time of day, or none if it hasn't been learned yet.
pub fn Pattern.expected(self, quarter: Int) -> Load? {
  spec loads = @remembered(quarter)
  claim (result is none) == loads.is_empty()
  claim if result is some(highest) {
    loads.has(highest) and every load in loads { load <= highest }
  }

  @times_of_day[quarter.floor_mod(quarters_per_day)].loads().max()
}

// What has been seen so far of this very quarter of an hour.
pub fn Pattern.seen_in(self, quarter: Int) -> Sample? {
  visit = try @times_of_day[quarter.floor_mod(quarters_per_day)].latest
  if visit.quarter == quarter { visit.sample } else { none }
}

pub fn Pattern.quarters_learned(self) -> Int {
  @times_of_day.count(time_of_day => not time_of_day.loads().is_empty())
}
