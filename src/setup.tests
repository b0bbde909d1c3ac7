import ./ledger { units_per_credit }
import ./machines { id_of, process, snapshot_of }

test "she can't mark the session that she's typing in" {
  session = snapshot_of([process(10, 1, "sshd"), process(11, 10, "sh"), process(12, 11, "credits")])
  target = each(Target { name: "sshd", pid: none }, Target { name: none, pid: 11 })
  expect target.to_mark(session, 12) fails :marks_own_session
}

test "an allowance is kept until it's changed, set to 0 or unmarked" {
  plan = Plan { rate: 0, cap: 0, reserve: 0 }
  opening = Account { plan, balance: 0, meter: snapshot_of([]).meter }
  var entered = Setup { opening, marks: [] }
  (mark, target) = each(
    (Mark.name("backup"), Target { name: "backup", pid: none }),
    (Mark.process("first", id_of(31)), Target { name: none, pid: 31 }),
  )

  entered.add_mark(:name("report"), Terms { daily: 5 })
  entered.add_mark(mark, Terms { daily: 10 })
  entered.add_mark(mark, Terms { daily: none })
  expect entered.allowances.get(mark) == 10 * units_per_credit
  entered.add_mark(mark, Terms { daily: 0.000001 })
  expect entered.allowances.get(mark) == units_per_credit / 1_000_000

  if each(false, true) {
    entered.add_mark(mark, Terms { daily: 0 })
  } else {
    entered.remove_marks(target)
    entered.add_mark(mark, Terms { daily: none })
  }

  expect entered.marks == [:name("report"), mark]
  expect entered.allowances.keys() == [:name("report")]
}
