// Reads the kernel's counters from /proc. The formats are in proc(5).
import error
import io
import ./ledger { BusyMs, ElapsedMs, Meter }

// /proc counts in hundredths of a second, whatever the kernel's own tick is.
const ms_per_tick = 10

pub fn read_meter() -> Meter {
  Meter {
    boot: io.read_text("/proc/sys/kernel/random/boot_id").trim(),
    uptime_ms: parse_uptime(io.read_text("/proc/uptime"))
      else fail error.other("can't understand /proc/uptime"),
    busy_ms: parse_busy(io.read_text("/proc/stat"))
      else fail error.other("can't understand /proc/stat"),
  }
}

type Seconds = Decimal(3)

fn parse_uptime(text: Str) -> ElapsedMs? {
  seconds = try Seconds.read(try text.words().first())
  ElapsedMs.of(seconds.units)
}

// Adds up user, nice, system, irq and softirq. Idle, iowait and stolen time cost no credits, and
// guest time is already part of user and nice.
fn parse_busy(stat: Str) -> BusyMs? {
  ["cpu", user, nice, system, _, _, irq, softirq, ..] =
    stat.cut('\n').0.words().list() else return none
  total_ms([user, nice, system, irq, softirq])
}

fn total_ms(tick_counts: [Str]) -> BusyMs? {
  var total: BusyMs = 0
  for digits in tick_counts {
    ticks = try BusyMs.of(try digits.to_int())
    total = try BusyMs.of(total + ticks * ms_per_tick)
  }

  total
}
