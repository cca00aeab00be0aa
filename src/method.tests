import ./flooding
import ./samples/drawing { ballasted }
import ./samples/long_barges { barge, duct, ducted_barge, gash }

// Whether each step of her first second was coupled.
fn couplings(ship: Ship, method: Method) -> List<Bool> {
  flooding.flood(ship, Settings { until: 1s }, method).frames[1..].map(frame => frame.is_coupled)
}

test "with no ballast, her steps are coupled only if the method's all are" {
  method = each(Method.all)
  found = couplings(ducted_barge.ship(), method)
  expect found.all(is_coupled => is_coupled == (method is not :usual | :rough))
}

test "a usual step is coupled if water passes a hole of a ballasted tank that has admitted none" {
  expect not couplings(ballasted(barge.plus(duct).ship(), [400, 0, 0]), :usual).has(false)

  // The first step names the gash, and nothing leads out of the hold.
  holed = couplings(ballasted(barge.plus(gash).ship(), [100, 100, 0]), :usual)
  expect holed[0] and not holed[1..].has(true)
}
