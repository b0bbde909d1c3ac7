import ./ledger { Meter, Plan }

// An account with a cap of 100.
fn account_of(balance: Int, reserve: Int = 20) -> Account {
  Account {
    plan: Plan { rate: 0, cap: 100, reserve },
    balance,
    meter: Meter { boot: "", uptime_ms: 0, busy_ms: 0 },
  }
}

test "with no rush ahead, all that's above the reserve is spare" {
  expect spare(account_of(70), []) == 50
  expect spare(account_of(70), [5, 0, 5]) == 50
}

test "what the rush will need is held back" {
  expect spare(account_of(70), [10, -45, 30]) == 15
  expect spare(account_of(70), [10, -60, 30]) == 0
}

test "credits that would overflow are spare, even if the rush will then take all the rest" {
  expect spare(account_of(90), [25, -80]) == 15
  expect spare(account_of(90), [25, -500]) == 15
}

test "overflow after the rush doesn't pay for spending before it" {
  expect spare(account_of(90), [-70, 500]) == 0
}

test "nothing is spare below the reserve, whatever is coming" {
  expect spare(account_of(15), [500]) == 0
}

test "a rush that will run out anyway isn't made to run out sooner" {
  expect spare(account_of(90), [-500]) == 0
}

type Small = Int where 0 <= it <= 100

// Plays the forecast twice, with and without the spending.
fn does_no_harm(spent: Int, balance: Int, reserve: Int, gains: [i8]) -> Bool {
  var with_jobs = balance - spent, without = balance
  if with_jobs < min(reserve, without) { return false }
  for gain in gains {
    with_jobs = min(with_jobs + gain, 100)
    without = min(without + gain, 100)
    if with_jobs < min(reserve, without) { return false }
  }

  true
}

test "the spare amount is the largest harmless one" (
  balance: Small,
  reserve: Small,
  gains: List<i8>,
) {
  found = spare(account_of(balance, reserve), gains.map(gain => Int(gain)))
  for spent in 0..=101 {
    expect does_no_harm(spent, balance, reserve, gains) == (spent <= found)
  }
}
