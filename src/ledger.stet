// The account of where the flood water is. It's kept in whole millilitres, so that it's exact.
//
// The hydraulics only propose how much should pass through each opening. Water moves by
// `Ledger.pass` alone, so the rules below hold whatever they propose.

pub type Millilitres = Size

// A compartment is known by its place in the ship's list, and so is an opening.
pub type Side = sea | compartment(Size)

// The two sides of an opening. An amount is positive if it goes from `from` to `to`.
pub data Link { from: Side, to: Side }

pub data Account {
  capacity: Millilitres,
  held: Millilitres = 0,
  first_opening: Size? = none,  // the one that first admitted water
}

// An opening, and the net amount that has gone through it.
pub data Meter { link: Link, total: Int = 0 }

pub type Ledger { pub readonly accounts: List<Account>, pub readonly meters: List<Meter> }
  // No compartment holds more than its volume.
  claim every account in @accounts { account.held <= account.capacity }

  // A compartment holds exactly what came in by the listed openings, less what left by them.
  claim every at, account in @accounts {
    account.held == @meters.sum(meter => delivered(meter, at))
  }

  // A flooded compartment names an opening, and it's one of its own.
  claim every account in @accounts { account.held == 0 or account.first_opening is not none }
  claim every at, account in @accounts {
    if account.first_opening is some(opening) {
      opening < @meters.size and leads_to(@meters[opening].link, at)
    }
  }

  // That name is never changed afterward, even if the compartment is pumped dry.
  claim every method { continues(old self, self) }

// Whether `later` has the same compartments and openings, and keeps every name of a first opening.
pub spec fn continues(earlier: Ledger, later: Ledger) -> Bool {
  later.accounts.size == earlier.accounts.size
    and later.meters.size == earlier.meters.size
    and (every at, was in earlier.meters { later.meters[at].link == was.link })
    and every at, was in earlier.accounts {
      later.accounts[at].capacity == was.capacity
        and (was.first_opening is none or later.accounts[at].first_opening == was.first_opening)
    }
}

spec fn is_at(side: Side, at: Int) -> Bool { side is :compartment(it) and it == at }

spec fn leads_to(link: Link, at: Int) -> Bool { is_at(link.from, at) or is_at(link.to, at) }

// What a compartment gains when an amount goes through an opening.
spec fn gain(link: Link, amount: Int, at: Int) -> Int {
  (if is_at(link.to, at) { amount } else { 0 }) - (if is_at(link.from, at) { amount } else { 0 })
}

spec fn delivered(meter: Meter, at: Int) -> Int { gain(meter.link, meter.total, at) }

// A dry ship.
pub fn Ledger.new(capacities: [Millilitres], links: [Link]) -> Ledger {
  claim result.accounts == capacities.map(capacity => Account { capacity })
  claim result.meters == links.map(link => Meter { link })

  Ledger {
    accounts: capacities.map(capacity => Account { capacity }),
    meters: links.map(link => Meter { link }),
  }
}

pub fn Ledger.held(self) -> List<Millilitres> { @accounts.map(account => account.held) }

// The most that any compartment has gained or lost since `earlier`, as a share of its capacity.
pub fn Ledger.largest_fill_change(self, earlier: Ledger) -> F64 {
  var largest = 0.0
  for at, account in @accounts {
    largest =
      max(largest, F64(account.held - earlier.accounts[at].held).abs() / F64(account.capacity))
  }

  largest
}

// Moves as much of `wanted` through an opening as one side has and the other has room for, and
// returns that amount.
pub fn Ledger.pass(edit self, opening: Size, wanted: Int) -> Int {
  require opening < @meters.size
  require @meters[opening].link.from != @meters[opening].link.to

  spec link = (old @meters)[opening].link
  claim min(wanted, 0) <= result <= max(wanted, 0)
  claim every at, was in old @accounts { @accounts[at].held == was.held + gain(link, result, at) }

  // It stops short only if that empties the source or fills the destination.
  claim result == wanted or any at, account in @accounts {
    gain(link, wanted, at) < 0 and account.held == 0
      or gain(link, wanted, at) > 0 and account.held == account.capacity
  }

  // A compartment that has never been wet names this opening exactly if it gets water now.
  claim every at, was in old @accounts {
    if was.first_opening is none {
      @accounts[at].first_opening == if @accounts[at].held > 0 { some(opening) } else { none }
    }
  }

  Link { from, to } = @meters[opening].link
  (source, destination) = if wanted >= 0 { (from, to) } else { (to, from) }
  var amount = wanted.abs()
  if source is :compartment(at) { amount = min(amount, @accounts[at].held) }
  if destination is :compartment(at) {
    amount = min(amount, @accounts[at].capacity - @accounts[at].held)
  }

  if amount == 0 { return 0 }

  if source is :compartment(at) { @accounts[at].held -= amount }
  if destination is :compartment(at) {
    edit account = @accounts[at]
    account.held += amount
    if account.first_opening is none { account.first_opening = opening }
  }

  moved = if wanted >= 0 { amount } else { -amount }
  @meters[opening].total += moved
  moved
}

// Moves the amounts that flow during one step of time, one for each opening.
//
// They really flow at once, so a full compartment can take water as fast as it passes water on.
// Taking turns until nothing more fits has the same effect. The largest goes first, so that it's
// the one named if two openings reach a dry compartment in the same step.
pub fn Ledger.pass_all(edit self, amounts: [Int]) {
  require amounts.size == @meters.size

  var waiting = List<(Size, Int)>()
  for opening, amount in amounts {
    if amount != 0 { waiting.push((opening, amount)) }
  }

  waiting.sort_by(((_, amount)) => -amount.abs())

  var has_moved = true
  while has_moved {
    has_moved = false
    for edit turn in waiting {
      moved = @pass(turn.0, turn.1)
      turn.1 -= moved
      if moved != 0 { has_moved = true }
    }
  }
}
