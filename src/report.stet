// The text that `status` and `mark` print.
import unicode
import zone
import ./amounts { credits_text, rate_text }
import ./announcement { Announcement }
import ./forecast { unknown_factor }
import ./jobs { Mark, Own }
import ./ledger { Account, Plan, Units }
import ./outlook { Point }
import ./pattern { Pattern, quarters_per_day }
import ./processes { Snapshot }
import ./setup { Setup }
import ./tally { Tally }
import ./warnings

const bar_width = 36

pub fn account_lines(account: Account, may_be_low: Bool) -> Text {
  plan = account.plan
  doubt = if may_be_low { "\n{warnings.low_balance.unquoted()}" } else { "" }
  """
    Balance  {credits_text(account.balance)} of {credits_text(plan.cap)} credits{doubt}
    Earning  {rate_text(plan.rate)} an hour
    Reserve  {credits_text(plan.reserve)}
    """
}

pub fn mark_lines(
  entered: Setup,
  tally: Tally,
  snapshot: Snapshot,
  own_pid: Int,
  now: Moment,
) -> Text {
  if entered.marks.is_empty() { return "Marked   nothing" }
  entered.marks
    .map(mark => {
      used = credits_text(tally.used(mark, now))
      of = if entered.allowances.get(mark) is some(allowance) {
        " of {credits_text(allowance)}"
      } else {
        ""
      }

      "{mark_line(mark, snapshot, own_pid)}, used {used}{of} today"
    })
    .join("\n")
}

pub fn mark_line(mark: Mark, snapshot: Snapshot, own_pid: Int) -> Text {
  label = mark.label()
  covered = jobs.find(snapshot, [mark], Own { pid: own_pid })
  if covered.is_empty() { return "Marked   {label}: no process now" }
  paused = covered.count(job => job.is_stopped)
  "Marked   {label}: {covered.size.with_noun("process", "processes")}, {paused.with_commas()} paused"
}

pub fn watch_lines(pattern: Pattern, is_running: Bool) -> Text {
  state = if is_running { "is watching" } else { "ISN'T RUNNING" }
  percent = 100 * pattern.quarters_learned() / quarters_per_day
  line = "Learned  {percent}% of the day, and `credits run` {state}"
  if percent == 100 { return line }
  "{line}\n         The rest is a cautious guess: {unknown_factor} times what the server earns"
}

pub fn announcement_line(rush: Announcement) -> Text {
  length = rush.hours.with_noun("hour", "hours")
  start = zone.format("%Y-%m-%d %H:%M", rush.start)
  "Expected {rate_text(rush.load)} an hour for {length} from {start} UTC"
}

// `for_others` is none if nothing is set aside.
pub fn outlook_lines(plan: Plan, points: [Point], for_others: Units?) -> Text {
  lowest = points.min_by(point => point.balance) else panic("a projection begins with now")
  others = if for_others is some(spare) {
    "\nOthers   {credits_text(spare)} of that for jobs with no allowance left"
  } else {
    ""
  }

  """
    Spare    {credits_text(points[0].balance - points[0].with_jobs)} for background jobs now{others}
    Lowest   {credits_text(lowest.balance)} at {zone.format("%a %H:%M", lowest.time)} UTC{shortage(plan, lowest)}

    {chart(plan, points)}
    █ kept for the foreground and the reserve   ░ what jobs may have taken by then
    """
}

fn shortage(plan: Plan, lowest: Point) -> Text {
  if lowest.balance == 0 { return ": the credits run out even without jobs" }
  if lowest.balance < plan.reserve { ": below the reserve even without jobs" } else { "" }
}

// Has a row for now, and one for each full hour.
fn chart(plan: Plan, points: [Point]) -> Text {
  var rows: List<List<Text>> = [["UTC", "Foreground", "Balance", "With jobs"]]
  var used = 0
  for at, point in points {
    used += point.used
    if at > 0 and point.time.ms() % 1h.ms() != 0 { continue }
    rows.push([
      if at == 0 { "now" } else { zone.format("%H:%M", point.time) },
      if at == 0 { "" } else { credits_text(used) },
      credits_text(point.balance),
      credits_text(point.with_jobs),
      bar(point, plan.cap),
    ])
    used = 0
  }

  unicode.format_table(rows, [:left, :right, :right, :right])
}

fn bar(point: Point, cap: Units) -> Text {
  if cap == 0 { return "" }
  kept = (point.with_jobs * bar_width).ceil_div(cap)
  whole = (point.balance * bar_width).ceil_div(cap)
  "█".repeat(kept) + "░".repeat(whole - kept)
}
