// A rush that the owner has announced, since the pattern can't know of it.
import cli
import time
import ./amounts { CreditsPerHour, to_rate }
import ./ledger { Rate }
import ./pattern { quarter_at, quarter_ms }

pub type Hours = Int where 1 <= it <= 48

// The foreground is expected to use `load` units in each millisecond of these hours.
pub data Announcement { load: Rate, start: Moment, hours: Hours }
  where start.ms() % 1h.ms() == 0, "has to start on a full hour"

pub fn Announcement.is_over(self, now: Moment) -> Bool {
  claim result == (now.ms() >= @start.ms() + @hours * 3_600_000)

  now.ms() - @start.ms() >= @hours * 1h.ms()
}

pub fn Announcement.covers(self, quarter: Int) -> Bool {
  claim result == (0 <= quarter * 900_000 - @start.ms() < @hours * 3_600_000)

  first = quarter_at(@start)
  first <= quarter < first + @hours * (1h.ms() / quarter_ms)
}

// A time in UTC, written like 2027-01-09T18:00.
pub data FullHour { date: time.Date, hour: time.Hour }

pub FullHour is Shown {
  fn text(self) -> Text { "{@date}T{@hour.zero_pad(2)}:00" }
}

pub FullHour is FromText {
  misfit = "has to be a full hour in UTC, such as 2027-01-09T18:00"

  fn read(text: Str) -> FullHour? {
    (date, rest) = text.cut('T')
    digits = try rest?.strip_suffix(":00")
    if digits.size != 2 { return none }
    hour = try time.Hour.of(try digits.parse_digits(10))
    FullHour { date: try time.Date.parse(date), hour }
  }
}

pub data Notice {
  rate: CreditsPerHour?,  // the credits that the foreground will use in an hour
  from: FullHour?,        // when that begins, in UTC, such as 2027-01-09T18:00
  hours: Hours?,          // how many hours it lasts, or 1 if left out
  clear: Bool,            // remove the announcement instead
}
  where not clear or (rate is none and from is none and hours is none),
    "--clear takes no other argument",
    clear or (rate is not none and from is not none), "give the credits an hour and --from"

pub Notice is cli.Cli {
  rate as "CREDITS"
  from as "--from TIME"
  hours as "--hours N"
}

// Returns none for `--clear`.
pub fn Notice.to_announcement(self) -> Announcement? {
  claim (result is none) == @clear
  claim if result is some(rush) and (@rate, @from) is (some(rate), some(from)) {
    rush.load == to_rate(rate)
      and rush.start.ms() == (from.date.day_number() * 24 + from.hour) * 3_600_000
      and rush.hours == (@hours else 1)
  }

  (some(rate), some(from)) = (@rate, @from) else return none
  start = from.date.start_of_day() + 1h * from.hour
  Announcement { load: to_rate(rate), start, hours: @hours else 1 }
}
