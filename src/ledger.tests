// The sea leads to compartment 0 by opening 0, and to 1 by opening 2. Opening 1 joins the two.
fn two_tanks(ballast: [Millilitres] = [0, 0]) -> Ledger {
  Ledger([10, 100], ballast, [
    Link { from: :sea, to: :compartment(0) },
    Link { from: :compartment(1), to: :compartment(0) },
    Link { from: :sea, to: :compartment(1) },
  ])
}

test "an opening passes only what is there and what fits" {
  var ledger = two_tanks()
  expect ledger.pass(1, -5) == 0
  expect ledger.accounts[1].first_opening is none
  expect ledger.pass(0, 25) == 10
  expect ledger.pass(1, -25) == -10
  expect ledger.held() == [0, 10]
}

test "the first opening is still named after the compartment drains and floods another way" {
  var ledger = two_tanks()
  ledger.pass_all([4, -4, 0])
  ledger.pass_all([0, 0, -4])
  expect ledger.held() == [0, 0]
  ledger.pass_all([0, 0, 50])
  expect ledger.accounts.map(account => account.first_opening) == [some(0), some(1)]
}

test "in one step, a small compartment passes on many times its volume" {
  var ledger = two_tanks()
  ledger.pass_all([95, -85, 0])
  expect ledger.held() == [10, 85]
}

test "of two openings that admit water in the same step, the larger flow is named" {
  var ledger = two_tanks()
  ledger.pass_all([9, -2, 3])
  expect ledger.accounts[1].first_opening == 2

  // That's so even if the larger one runs against its opening's direction.
  ledger = two_tanks()
  ledger.pass_all([9, -3, 2])
  expect ledger.accounts[1].first_opening == 1
}

test "the compartments hold what the sea gave, whatever is proposed" (steps: [[i8; 3]]) {
  var ledger = two_tanks()
  for step in steps { ledger.pass_all(step.map(amount => Int(amount))) }
  expect ledger.held().sum() == ledger.meters[0].total + ledger.meters[2].total
}

test "ballast can leave, and its tank names an opening only once water comes in" {
  var ledger = two_tanks([6, 0])
  expect ledger.held() == [6, 0]
  expect ledger.pass(1, -25) == -6
  expect ledger.accounts.map(account => account.first_opening) == [none, some(1)]

  // That's less than has left, and still it counts.
  expect ledger.pass(0, 1) == 1
  expect ledger.accounts[0].first_opening == 0
}

test "a tank that is full of ballast admits nothing, and so names no opening" {
  var ledger = two_tanks([10, 0])
  ledger.pass_all([5, 0, 0])
  expect ledger.held() == [10, 0] and ledger.accounts[0].first_opening is none
}

test "a tank that is full of ballast names the larger flow too, though it has to wait for room" {
  (inward, outward) =
    (Link { from: :sea, to: :compartment(0) }, Link { from: :compartment(0), to: :sea })
  var ledger = Ledger([100], [100], [inward, inward, outward, outward])
  ledger.pass_all([2, 8, 5, 5])
  expect ledger.accounts[0].first_opening == 1
  expect ledger.meters.map(meter => meter.total) == [2, 8, 5, 5]
}
