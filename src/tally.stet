// What each mark's jobs have used today, by the UTC date.
import ./jobs { Mark }
import ./ledger { BusyMs, units_per_busy_ms }

// A mark stays here for the rest of the day even if it's taken back, since it may be made again.
pub data Tally { day: Int = 0, busy_ms: Map<Mark, BusyMs> = Map() }

// The processor time of one job in one round.
pub data Charge { mark: Mark, busy_ms: Int }

// Numbers the UTC dates since 1970.
fn day_at(time: Moment) -> Int { time.ms().floor_div(24h.ms()) }

// Returns the units that the mark's jobs have used on this date.
pub fn Tally.used(self, mark: Mark, now: Moment) -> Int {
  spec is_today = @day * 86_400_000 <= now.ms() < (@day + 1) * 86_400_000
  claim result == if is_today { 6000 * (@busy_ms.get(mark) else 0) } else { 0 }

  if @day != day_at(now) { return 0 }
  units_per_busy_ms * (@busy_ms.get(mark) else 0)
}

// Counts a round that ends now.
pub fn Tally.add(edit self, charges: [Charge], now: Moment) {
  claim every mark: Mark {
    @used(mark, now)
      == (old self).used(mark, now)
        + 6000 * charges.sum(charge => if charge.mark == mark { charge.busy_ms } else { 0 })
  }

  if @day != day_at(now) { self = Tally { day: day_at(now) } }
  for charge in charges { @busy_ms.get_or_insert(charge.mark, 0) += charge.busy_ms }
}
