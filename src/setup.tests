import ./ledger { units_per_credit }
import ./machines { id_of, process, snapshot_of }

test "she can't mark the session that she's typing in" {
  session = snapshot_of([process(10, 1, "sshd"), process(11, 10, "sh"), process(12, 11, "credits")])
  target = each(Target { name: "sshd", pid: none }, Target { name: none, pid: 11 })
  expect target.to_mark(session, 12) fails :marks_own_session
}

fn setup_of(marks: [Mark], with_allowance: [Mark]) -> Setup {
  plan = Plan { rate: 0, cap: 0, reserve: 0 }
  opening = Account { plan, balance: 0, meter: snapshot_of([]).meter }
  var entered = Setup { opening, marks }
  for mark in with_allowance { entered.add_mark(mark, Terms { allowance: 1 }) }
  entered
}

test "a job counts under the first mark above it with an allowance, or else the first mark" {
  snapshot =
    snapshot_of([process(30, 1, "nightly"), process(31, 30, "backup"), process(32, 31, "gzip")])
  nearest_first: List<Mark> = [
    :process("first", id_of(32)),
    :name("gzip"),
    :process("first", id_of(31)),
    :name("backup"),
    :name("nightly"),
  ]
  var marks = List<Mark>(), with_allowance = List<Mark>()
  for mark in nearest_first {
    if each(false, true) { continue }
    marks.push(mark)
    if each(false, true) { with_allowance.push(mark) }
  }

  entered = setup_of(if each(false, true) { marks.reversed() } else { marks }, with_allowance)
  expect entered.mark_of(snapshot.by_pid[32], snapshot, Own { pid: 12 })
    == (with_allowance.first() else marks.first())
}

test "a job doesn't count under a mark that the run ignores" {
  snapshot = snapshot_of([
    process(1, 0, "init"),
    process(11, 1, "sh"),
    process(12, 11, "credits"),
    process(13, 12, "crawl"),
  ])
  entered = setup_of([:name("crawl")], [:name(each("init", "sh", "credits"))])
  expect entered.mark_of(snapshot.by_pid[13], snapshot, Own { pid: 12 }) == :name("crawl")
}

test "an allowance is kept until it's changed, set to 0 or unmarked" {
  var entered = setup_of([], [])
  (mark, target) = each(
    (Mark.name("backup"), Target { name: "backup", pid: none }),
    (Mark.process("first", id_of(31)), Target { name: none, pid: 31 }),
  )

  entered.add_mark(:name("report"), Terms { allowance: 5 })
  entered.add_mark(mark, Terms { allowance: 10 })
  entered.add_mark(mark, Terms { allowance: none })
  expect entered.allowances.get(mark) == 10 * units_per_credit
  entered.add_mark(mark, Terms { allowance: 0.000001 })
  expect entered.allowances.get(mark) == units_per_credit / 1_000_000

  if each(false, true) {
    entered.add_mark(mark, Terms { allowance: 0 })
  } else {
    entered.remove_marks(target)
    entered.add_mark(mark, Terms { allowance: none })
  }

  expect entered.marks == [:name("report"), mark]
  expect entered.allowances.keys() == [:name("report")]
}
