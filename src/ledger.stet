// The credit balance, and how earning and use change it.
//
// A credit pays for one processor for one minute. Everything is counted in units so small that a
// millisecond of earning and a millisecond of use are both whole, so the balance is never rounded.
must only panic explicitly

pub const units_per_credit = 360_000_000
pub const units_per_busy_ms = units_per_credit / 60_000

// These bounds are far beyond any rented server, and keep all sums inside 64 bits.
pub const max_credits = 1_000_000
pub const max_credits_per_hour = 10_000
pub type ElapsedMs = Int where 0 <= it <= 3_000_000_000_000
pub type BusyMs = Int where 0 <= it <= 1_000_000_000_000_000

pub type Units = Int where 0 <= it <= max_credits * units_per_credit

// Units per millisecond, which is the same number as hundredths of a credit per hour.
pub type Rate = Int where 0 <= it <= max_credits_per_hour * 100

pub data Plan { rate: Rate, cap: Units, reserve: Units }
  where reserve <= cap, "the reserve is above the cap"

// Whether the reserve is less than half an hour earns, which the forecast's error may use up.
pub fn Plan.has_thin_reserve(self) -> Bool { @reserve < @rate * 30m.ms() }

// The kernel's counters at one instant. They start again from zero at each boot.
pub data Meter { boot: Text, uptime_ms: ElapsedMs, busy_ms: BusyMs }

// What happened between two readings of the meter.
pub data Usage { elapsed_ms: ElapsedMs, busy_ms: BusyMs }

pub fn Meter.since(self, earlier: Meter) -> Usage {
  spec is_same_boot = @boot == earlier.boot
  claim result.elapsed_ms
    == @uptime_ms - if is_same_boot { min(earlier.uptime_ms, @uptime_ms) } else { 0 }
  claim result.busy_ms == @busy_ms - if is_same_boot { min(earlier.busy_ms, @busy_ms) } else { 0 }

  if @boot != earlier.boot { return Usage { elapsed_ms: @uptime_ms, busy_ms: @busy_ms } }

  // Within a boot, the counters go back if the machine is restored from a snapshot.
  Usage {
    elapsed_ms: max(@uptime_ms - earlier.uptime_ms, 0),
    busy_ms: max(@busy_ms - earlier.busy_ms, 0),
  }
}

// The balance as it stood when the meter was read.
pub data Account { plan: Plan, balance: Units, meter: Meter }
  where balance <= plan.cap, "the balance is above the cap"

// Whether this long's earnings would take the balance above the cap.
pub fn Account.would_overflow(self, ms: ElapsedMs) -> Bool {
  @balance + @plan.rate * ms > @plan.cap
}

// Over a longer gap between readings, the use may have come after the earnings had overflowed.
const longest_even_ms = 5 * 60_000

// Returns the account as it stands at a later reading of the meter.
pub fn Account.settled(self, meter: Meter) -> Account {
  spec change = meter.since(@meter)
  spec gross = @balance + @plan.rate * change.elapsed_ms
  spec kept = if change.elapsed_ms > 300_000 { min(gross, @plan.cap) } else { gross }
  spec exact = kept - 6000 * change.busy_ms
  claim never panics
  claim 0 <= result.balance <= @plan.cap
  claim result.balance == if exact < 0 { 0 } else if exact > @plan.cap { @plan.cap } else { exact }
  claim result.plan == @plan and result.meter == meter

  usage = meter.since(@meter)
  balance = if usage.elapsed_ms > longest_even_ms { @if_used_last(usage) } else { @if_even(usage) }
  Account { plan: @plan, balance, meter }
}

// Whether settling at this reading leaves a credit or more below what an even spread gives.
pub fn Account.may_settle_low(self, meter: Meter) -> Bool {
  @if_even(meter.since(@meter)) - @settled(meter).balance >= units_per_credit
}

// The balance if the use was spread evenly over the time.
fn Account.if_even(self, usage: Usage) -> Units {
  earned = @plan.rate * usage.elapsed_ms
  (@balance + earned - units_per_busy_ms * usage.busy_ms).clamp(0, @plan.cap)
}

// The balance if all the use came at the end, which is the lowest that it can be.
fn Account.if_used_last(self, usage: Usage) -> Units {
  earned = @plan.rate * usage.elapsed_ms
  max(min(@balance + earned, @plan.cap) - units_per_busy_ms * usage.busy_ms, 0)
}

// The provider's own count after these stretches of time, each with its use spread evenly.
spec fn real_balance(account: Account, stretches: [Usage]) -> Int {
  claim 0 <= result <= account.plan.cap
  claim result + 6000 * stretches.sum(each => each.busy_ms) >= min(
    account.balance + account.plan.rate * stretches.sum(each => each.elapsed_ms),
    account.plan.cap,
  )

  last = stretches.last() else return account.balance
  before = real_balance(account, stretches[..stretches.size - 1])
  max(min(before + account.plan.rate * last.elapsed_ms - 6000 * last.busy_ms, account.plan.cap), 0)
}

// After more than five minutes unwatched, the balance is never too high, whenever the use came.
pub proof fn is_never_hopeful(account: Account, meter: Meter, stretches: [Usage]) {
  require stretches.sum(each => each.elapsed_ms) == meter.since(account.meter).elapsed_ms > 300_000
  require stretches.sum(each => each.busy_ms) == meter.since(account.meter).busy_ms

  claim account.settled(meter).balance <= real_balance(account, stretches)
}
