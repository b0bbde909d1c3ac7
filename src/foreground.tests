import ./machines { process, snapshot_of }
import ./processes { ProcessId }

// The foreground's part of a second in which the machine was busy for 1,500 ms.
fn foreground_ms(earlier: [Process], later: [Process]) -> Int {
  jobs = later.filter(each => each.name == "job")
  usage(snapshot_of(earlier, 5000, 90_000), snapshot_of(later, 6000, 91_500), jobs).busy_ms
}

test "a job's time is taken out, and nobody else's" {
  earlier = [process(2, 1, "web", 7000), process(3, 1, "job", 9000)]
  expect foreground_ms(earlier, [process(2, 1, "web", 7400), process(3, 1, "job", 10_000)]) == 500
}

test "a new job, and children that came and went between readings, count as background" {
  expect foreground_ms([], [process(3, 1, "job", 300, 200)]) == 1000
  expect foreground_ms([process(3, 1, "job", 0, 200)], [process(3, 1, "job", 0, 1200)]) == 500
}

test "the time of descendants that end isn't counted twice" {
  earlier = [process(3, 1, "job"), process(4, 3, "job", 1000, 500), process(5, 4, "job", 60_000)]
  expect foreground_ms(earlier, [process(3, 1, "job", 0, 61_900)]) == 1100
}

test "a child that nobody waits for doesn't add to the foreground" {
  earlier = [process(3, 1, "job"), process(4, 3, "job", 60_000)]
  expect foreground_ms(earlier, [process(3, 1, "job", 100)]) == 1400
}

test "a reused pid starts from zero" {
  reused = Process { ..process(3, 1, "job", 200), id: ProcessId { pid: 3, started: 550 } }
  expect foreground_ms([process(3, 1, "web", 9000)], [reused]) == 1300
}

test "a job's count that runs ahead of the machine's leaves the foreground at zero" {
  expect foreground_ms([process(3, 1, "job")], [process(3, 1, "job", 1510)]) == 0
}
