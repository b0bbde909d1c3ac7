import ./machines { process, snapshot_of }

test "she can't mark the session that she's typing in" {
  session = snapshot_of([process(10, 1, "sshd"), process(11, 10, "sh"), process(12, 11, "credits")])
  target = each(Target { name: "sshd", pid: none }, Target { name: none, pid: 11 })
  expect target.to_mark(session, 12) fails :marks_own_session
}
