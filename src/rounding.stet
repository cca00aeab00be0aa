// Turns flows into the ledger's whole millilitres, without losing the rest.
//
// A weep may pass far less than a millilitre in a step. So what an opening hasn't passed yet is
// `owed`, in cubic metres, and goes through once it adds up to one. The flows are worked out as if
// it had gone through already.
import ./ledger { Ledger, Link }
import ./ship { cubic_metres, millilitres_per_m3 }

// The cubic metres in each compartment, with what is owed to it.
pub fn volumes(water: Ledger, owed: [F64]) -> List<F64> {
  var found = water.accounts.map(account => cubic_metres(account.held))
  for at, meter in water.meters {
    Link { from, to } = meter.link
    if from is :compartment(source) { found[source] -= owed[at] }
    if to is :compartment(destination) { found[destination] += owed[at] }
  }

  found
}

// What each opening has to pass, once these flows are added to what it owed.
pub fn due(owed: [F64], flows: [F64]) -> List<F64> {
  List.filled_by(flows.size, at => owed[at] + flows[at])
}

// The whole millilitres that are due through each opening, or none if a flow isn't a number.
pub fn amounts(owed: [F64], flows: [F64]) -> List<Int>? {
  // What was owed goes through only while the water is running that way.
  claim if result is some(found) {
    found.size == flows.size and every at, amount in found {
      (amount <= 0 or flows[at] > 0.0) and (amount >= 0 or flows[at] < 0.0)
    }
  }

  var found = List.filled(flows.size, 0)
  for at, flow in flows {
    // A slight flow has to add up to a whole millilitre, so that the solver's noise can't tip it.
    is_slight = flow.abs() * millilitres_per_m3 < 0.5
    exact = (owed[at] + flow) * millilitres_per_m3
    whole = try (if is_slight { exact.trunc() } else { exact.round() }).to_int()
    if whole > 0 and flow > 0.0 or whole < 0 and flow < 0.0 { found[at] = whole }
  }

  found
}

// What is still owed once the ledger has gone from `before` to `after`. That includes whatever
// didn't fit, since a full compartment can take a weep only when it has a millilitre to pass on.
pub fn still_owed(take owed: List<F64>, before: Ledger, after: Ledger) -> List<F64> {
  for at, meter in after.meters {
    owed[at] -= cubic_metres(meter.total - before.meters[at].total)
  }

  owed
}
