// The damages and loadings that a ship is tried with, and the ship that each case makes of her.
import ./geometry { Bulk }
import ./ledger { Millilitres }
import ./opening { Opening }
import ./ship { Compartment, Ship }

// The lists have the names of openings.
pub data Damage {
  name: Text,
  breaches: List<Text> = [],
  stuck_open: List<Text> = [],
  failed_pumps: List<Text> = [],
}

// Each weight is the volume of sea water that weighs the same.
pub data Loading { name: Text, weights: List<Bulk>, ballast: List<Ballast> = [] }

// The water that a tank starts with. The tank is known by its place among the ship's compartments.
pub data Ballast { tank: Size, amount: Millilitres }

// With no damage her openings are as drawn, and with no loading she has only her own weights.
pub data Case { name: Text, damage: Damage? = none, loading: Loading? = none }

// The one case of a file that lists none.
pub const as_drawn = Case { name: "as drawn" }

// The damages in order, each through all the loadings. An empty list is one that the file left out.
pub fn of(damages: [Damage], loadings: [Loading]) -> List<Case> {
  if loadings.is_empty() {
    return damages.map(damage => Case { name: damage.name, damage })
  }

  if damages.is_empty() {
    return loadings.map(loading => Case { name: loading.name, loading })
  }

  damages.flat_map(damage => loadings.map(loading => {
    Case { name: "{damage.name} / {loading.name}", damage, loading }
  }))
}

// The ship that a file of this case alone would give.
pub fn Case.applied_to(self, take ship: Ship) -> Ship {
  claim identical(result, Ship {
    ..old ship,
    weight: result.weight,
    compartments: result.compartments,
    openings: result.openings,
  })

  claim if @loading is none { identical(result.weight, (old ship).weight) }
  claim if @damage is none { identical(result.openings, (old ship).openings) }

  // Each compartment gets the ballast that the loading lists for it, and is otherwise as drawn.
  claim result.compartments.size == (old ship).compartments.size
  claim every at, was in (old ship).compartments {
    identical(result.compartments[at], Compartment {
      ..was,
      ballast: @ballast_in(at) else was.ballast,
    })
  }

  // Water moves only through a ship's openings, so none comes by a breach that isn't listed.
  claim if @damage is some(damage) {
    every item in result.openings {
      (item.kind != :breach or damage.breaches.has(item.name))
        and (item.kind != :pump or not damage.failed_pumps.has(item.name))
        and (item.closes_at is none or not damage.stuck_open.has(item.name))
    }
  }

  if @damage is some(damage) {
    ship.openings.retain(item => damage.has(item))
    for edit item in ship.openings {
      if damage.stuck_open.has(item.name) { item.closes_at = none }
    }
  }

  if @loading is some(loading) {
    // They're added one by one, so that the sum is rounded as it would be in a file of its own.
    for weight in loading.weights { ship.weight += weight }
    for item in loading.ballast { ship.compartments[item.tank].ballast = item.amount }
  }

  ship
}

// The amount that the case's loading lists for a compartment, if any.
spec fn Case.ballast_in(self, tank: Int) -> Millilitres? {
  loading = try @loading
  loading.ballast.last_where(item => item.tank == tank)?.amount
}

// Whether an opening exists with this damage.
fn Damage.has(self, item: Opening) -> Bool {
  match item.kind {
    :breach => @breaches.has(item.name)
    :pump => not @failed_pumps.has(item.name)
    :door | :vent | :duct => true
  }
}
