import ./machines { id_of, process, snapshot_of }
import ./processes { ProcessId }

// Measures a second in which the machine was busy for 1,500 ms.
fn measure_second(earlier: [Process], later: [Process], jobs: [Process]) -> Activity {
  from jobs

  measure(snapshot_of(earlier, 5000, 90_000), snapshot_of(later, 6000, 91_500), jobs)
}

fn foreground_ms(earlier: [Process], later: [Process]) -> Int {
  jobs = later.filter(each => each.name == "job")
  measure_second(earlier, later, jobs).foreground.busy_ms
}

test "a job's time is taken out, and nobody else's" {
  earlier = [process(2, 1, "web", 7000), process(3, 1, "job", 9000)]
  expect foreground_ms(earlier, [process(2, 1, "web", 7400), process(3, 1, "job", 10_000)]) == 500
}

test "a new job, and children that came and went between readings, count as background" {
  expect foreground_ms([], [process(3, 1, "job", 300, 200)]) == 1000
  expect foreground_ms([process(3, 1, "job", 0, 200)], [process(3, 1, "job", 0, 1200)]) == 500
}

test "the time of descendants that end isn't counted twice" {
  earlier = [process(3, 1, "job"), process(4, 3, "job", 1000, 500), process(5, 4, "job", 60_000)]
  expect foreground_ms(earlier, [process(3, 1, "job", 0, 61_900)]) == 1100
}

test "a child that nobody waits for doesn't add to the foreground" {
  earlier = [process(3, 1, "job"), process(4, 3, "job", 60_000)]
  expect foreground_ms(earlier, [process(3, 1, "job", 100)]) == 1400
}

test "a child that ends in the middle of a reading isn't charged for its whole life again" {
  // The earlier reading has the parent from before it waited for the child, and misses the child.
  earlier = [process(3, 1, "job")]
  later = [process(3, 1, "job", 0, 300_000)]
  expect measure_second(earlier, later, later).jobs.map(each => each.busy_ms) == [1500]
}

test "a reused pid starts from zero" {
  reused = Process { ..process(3, 1, "job", 200), id: ProcessId { pid: 3, started: 550 } }
  expect foreground_ms([process(3, 1, "web", 9000)], [reused]) == 1300
}

test "a job's count that runs ahead of the machine's leaves the foreground at zero" {
  expect foreground_ms([process(3, 1, "job")], [process(3, 1, "job", 1510)]) == 0
}

type Event = work(ms: u8) | fork | exit | reading

// The model keeps a process's time as the kernel does. Pids 2 and 3 never end, and neither does a
// process that has children.
test "as processes start, work and end, the foreground is charged just what it used" (
  events: List<(u8, Event)>,
) {
  var live: List<Process> = [process(2, 1, "web"), process(3, 1, "job")]
  var earlier = snapshot_of(live), busy_ms = 0, web_ms = 0
  for step, (choice, event) in events {
    at = choice % live.size
    chosen = live[at]
    match event {
      :work(ms) => {
        live[at].own_ms += ms
        busy_ms += ms
        if chosen.name == "web" { web_ms += ms }
      }
      :fork =>
        live.push(Process { id: id_of(4 + step), parent_pid: chosen.id.pid, name: chosen.name })
      :exit => if at >= 2 and live.all(other => other.parent_pid != chosen.id.pid) {
        edit parent = live.first_where(other => other.id.pid == chosen.parent_pid)
          else panic("a parent outlives its children")
        parent.reaped_ms += chosen.own_ms + chosen.reaped_ms
        live.remove(at)
      }
      :reading => {
        earlier = snapshot_of(live, step, busy_ms)
        web_ms = 0
      }
    }

    jobs = live.filter(each => each.name == "job")
    expect measure(earlier, snapshot_of(live, step, busy_ms), jobs).foreground.busy_ms == web_ms
  }
}
