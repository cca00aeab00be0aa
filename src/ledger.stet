// The account of where the flood water and the ballast are. It's kept in whole millilitres, so that
// it's exact.
//
// The hydraulics only propose how much should pass through each opening. Water moves by
// `Ledger.pass` alone, so the rules below hold whatever they propose.

pub type Millilitres = Size

// A compartment is known by its place in the ship's list, and so is an opening.
pub type Side = sea | compartment(Size)

// The two sides of an opening. An amount is positive if it goes from `from` to `to`.
pub data Link { from: Side, to: Side }

// The side that gets an amount.
pub fn Link.destination(self, amount: Int) -> Side {
  if amount > 0 { @to } else { @from }
}

pub data Account {
  capacity: Millilitres,
  held: Millilitres,
  first_opening: Size? = none,  // the one that first admitted water
}

// An opening, and the net amount that has gone through it.
pub data Meter { link: Link, total: Int = 0 }

// `ballast` is what each compartment held at the start. A run keeps a ledger for every step, and
// they all share it.
pub type Ledger {
  pub readonly accounts: List<Account>,
  pub readonly meters: List<Meter>,
  pub readonly ballast: Frozen<List<Millilitres>>,
}
  claim @ballast.size == @accounts.size

  // No compartment holds more than its volume.
  claim every account in @accounts { account.held <= account.capacity }

  // A compartment holds exactly its ballast and what came in by the listed openings, less what left
  // by them.
  claim every at, account in @accounts {
    account.held == @ballast[at] + @meters.sum(meter => delivered(meter, at))
  }

  // A flooded compartment names an opening, and it's one of its own.
  claim every at, account in @accounts {
    account.held <= @ballast[at] or account.first_opening is not none
  }
  claim every at, account in @accounts {
    if account.first_opening is some(opening) {
      opening < @meters.size and leads_to(@meters[opening].link, at)
    }
  }

  // Until it names one, no water has gone through any of its openings, but for ballast going out.
  claim every at, account in @accounts {
    if account.first_opening is none {
      every meter in @meters {
        delivered(meter, at) == 0 or @ballast[at] > 0 and delivered(meter, at) < 0
      }
    }
  }

  // That name is never changed afterward, even if the compartment is pumped dry.
  claim every method { continues(old self, self) }

// Whether `later` has the same compartments, ballast and openings, and keeps every name of a first
// opening.
pub spec fn continues(earlier: Ledger, later: Ledger) -> Bool {
  later.accounts.size == earlier.accounts.size
    and later.meters.size == earlier.meters.size
    and (every at, was in earlier.meters { later.meters[at].link == was.link })
    and every at, was in earlier.accounts {
      later.accounts[at].capacity == was.capacity
        and later.ballast[at] == earlier.ballast[at]
        and (was.first_opening is none or later.accounts[at].first_opening == was.first_opening)
    }
}

// The net amount that went through an opening from one ledger to a later one.
pub spec fn passed(earlier: Ledger, later: Ledger, opening: Int) -> Int {
  (later.meters.get(opening)?.total else 0) - (earlier.meters.get(opening)?.total else 0)
}

// Whether each opening that has been named since `earlier` let water into its compartment since
// then, and none has come into a compartment that still names no opening.
pub spec fn names_inflows(earlier: Ledger, later: Ledger) -> Bool {
  later.accounts.size == earlier.accounts.size and every at, account in later.accounts {
    if account.first_opening is some(first) {
      earlier.accounts[at].first_opening is not none
        or first < later.meters.size
          and gain(later.meters[first].link, passed(earlier, later, first), at) > 0
    } else {
      every opening, meter in later.meters {
        gain(meter.link, passed(earlier, later, opening), at) <= 0
      }
    }
  }
}

spec fn is_at(side: Side, at: Int) -> Bool { side is :compartment(it) and it == at }

spec fn leads_to(link: Link, at: Int) -> Bool { is_at(link.from, at) or is_at(link.to, at) }

// What a compartment gains when an amount goes through an opening.
spec fn gain(link: Link, amount: Int, at: Int) -> Int {
  (if is_at(link.to, at) { amount } else { 0 }) - (if is_at(link.from, at) { amount } else { 0 })
}

spec fn delivered(meter: Meter, at: Int) -> Int { gain(meter.link, meter.total, at) }

// A ship with no water in her but her ballast.
pub fn Ledger.new(capacities: [Millilitres], ballast: [Millilitres], links: [Link]) -> Ledger {
  require ballast.size == capacities.size
  require every at, amount in ballast { amount <= capacities[at] }

  claim result.accounts.size == capacities.size
  claim every at, account in result.accounts {
    account == Account { capacity: capacities[at], held: ballast[at] }
      and result.ballast[at] == ballast[at]
  }

  claim result.meters == links.map(link => Meter { link })

  Ledger {
    accounts: List.filled_by(capacities.size, at => Account {
      capacity: capacities[at],
      held: ballast[at],
    }),
    meters: links.map(link => Meter { link }),
    ballast: Frozen.of(copy ballast),
  }
}

pub fn Ledger.held(self) -> List<Millilitres> {
  claim result.size == @accounts.size
  claim every at, account in @accounts { result[at] == account.held }

  @accounts.map(account => account.held)
}

// The most that any compartment has gained or lost since `earlier`, as a share of its capacity.
pub fn Ledger.largest_fill_change(self, earlier: Ledger) -> F64 {
  var largest = 0.0
  for at, account in @accounts {
    largest =
      max(largest, F64(account.held - earlier.accounts[at].held).abs() / F64(account.capacity))
  }

  largest
}

// Moves as much of `wanted` through an opening as one side has and the other has room for, and
// returns that amount.
pub fn Ledger.pass(edit self, opening: Size, wanted: Int) -> Int {
  require opening < @meters.size
  require @meters[opening].link.from != @meters[opening].link.to

  spec link = (old @meters)[opening].link
  claim min(wanted, 0) <= result <= max(wanted, 0)
  claim every at in 0..@meters.size {
    passed(old self, self, at) == if at == opening { result } else { 0 }
  }

  claim every at, was in old @accounts { @accounts[at].held == was.held + gain(link, result, at) }

  // It stops short only if that empties the source or fills the destination.
  claim result == wanted or any at, account in @accounts {
    gain(link, wanted, at) < 0 and account.held == 0
      or gain(link, wanted, at) > 0 and account.held == account.capacity
  }

  // A compartment that has never admitted water names this opening exactly if it gets water now.
  claim every at, was in old @accounts {
    if was.first_opening is none {
      @accounts[at].first_opening
        == if @accounts[at].held > was.held { some(opening) } else { none }
    }
  }

  Link { from, to } = @meters[opening].link
  (source, destination) = if wanted >= 0 { (from, to) } else { (to, from) }
  var amount = wanted.abs()
  if source is :compartment(at) { amount = min(amount, @accounts[at].held) }
  if destination is :compartment(at) {
    amount = min(amount, @accounts[at].capacity - @accounts[at].held)
  }

  if amount == 0 { return 0 }

  if source is :compartment(at) { @accounts[at].held -= amount }
  if destination is :compartment(at) {
    edit account = @accounts[at]
    account.held += amount
    if account.first_opening is none { account.first_opening = opening }
  }

  moved = if wanted >= 0 { amount } else { -amount }
  @meters[opening].total += moved
  moved
}

// Moves the amounts that flow during one step of time, one for each opening.
//
// They really flow at once, so a full compartment can take water as fast as it passes water on.
// Taking turns until nothing more fits has the same effect. The largest goes first, so that it's
// the one named if two openings first reach a compartment in the same step.
pub fn Ledger.pass_all(edit self, amounts: [Int]) {
  require amounts.size == @meters.size

  // No opening passes more than was proposed for it, or passes water the other way.
  claim every at, amount in amounts {
    min(amount, 0) <= passed(old self, self, at) <= max(amount, 0)
  }

  claim names_inflows(old self, self)

  var turns = List<Size>()
  for opening, amount in amounts {
    if amount != 0 { turns.push(opening) }
  }

  turns.sort_by(opening => -amounts[opening].abs())

  var waiting = copy amounts, has_moved = true
  while has_moved {
    invariant is_partway(old self, self, amounts, waiting)

    // A tank that is full of ballast takes nothing until the round after some has left. Otherwise
    // the room could go to a smaller flow, whose turn is later, and that would be named.
    is_pressed_up =
      @accounts.map(account => account.first_opening is none and account.held == account.capacity)

    has_moved = false
    for opening in turns {
      destination = @meters[opening].link.destination(amounts[opening])
      if destination is :compartment(at) and is_pressed_up[at] { continue }
      moved = @pass(opening, waiting[opening])
      waiting[opening] -= moved
      if moved != 0 { has_moved = true }
    }
  }
}

// Whether each of `amounts` has partly gone through since `start`, with the rest still `waiting`.
spec fn is_partway(start: Ledger, now: Ledger, amounts: [Int], waiting: [Int]) -> Bool {
  waiting.size == amounts.size and names_inflows(start, now) and every at, amount in amounts {
    passed(start, now, at) + waiting[at] == amount
      and min(amount, 0) <= waiting[at] <= max(amount, 0)
  }
}
