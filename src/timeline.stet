// The report on the worse of two runs: its timeline, its compartments and its worst lean.
import unicode
import ./ending { Ending }
import ./events { Event }
import ./flanks { OffCentre, Runs }
import ./run { Centidegrees, Frame, Run, centidegrees }
import ./ship { Ship }
import ./wording { clock, degrees, heel, volume }

pub fn report(ship: Ship, runs: Runs, off_centre: OffCentre, limit: Centidegrees) -> Text {
  run = runs.worse()
  end = runs.ending(ship)
  var preamble = "Shown with her centre of gravity {off_centre.without_exponent()} mm to {runs.worse_flank().name}."
  var closing = summary(runs, end, limit)
  if end is :at_rest(_) and hidden_final_lean(runs) is some(final_heel) {
    flank = runs.worse_flank().opposite()
    closing += "With her centre of gravity to {flank.name}, her final lean is {heel(final_heel)}.\n"
  } else {
    preamble += " The other side is no worse."
  }

  [preamble + "\n", timeline(ship, run, end, limit), compartments(ship, run), closing].join("\n")
}

// The final heel of the run that isn't shown, if she ends with more lean in that one.
fn hidden_final_lean(runs: Runs) -> Centidegrees? {
  claim (result is none) == runs.ends_within(runs.worse().last().lean())

  last = runs.other().last()
  if last.lean() > runs.worse().last().lean() { last.heel } else { none }
}

// A frame gets a row if something happened, or if the heel or the water has changed by about a
// tenth of its range since the row before.
fn timeline(ship: Ship, run: Run, end: Ending, limit: Centidegrees) -> Text {
  worst = run.worst_index()
  worst_lean = run.frames[worst].lean()
  most_water = run.frames.map(frame => total_water(frame)).max() else panic("a run has a frame")

  var rows: List<List<Text>> = [["time", "heel", "trim", "draft m", "water m³", "lean", "event"]]
  var shown = 0
  for at, happened in events.of(ship, run, limit) {
    (frame, previous) = (run.frames[at], run.frames[shown])
    var notes = happened.map(event => describe(ship, event, limit))
    if at == 0 { notes.insert(0, "intact") }
    if at == worst and worst_lean > 0 { notes.push("WORST LEAN") }
    if end == :at_rest(at) { notes.push("at rest") }
    if at == run.frames.size - 1 { notes.push(last_note(end)) }

    has_changed = (frame.heel - previous.heel).abs() >= max(worst_lean / 10, 10)
      or (total_water(frame) - total_water(previous)).abs() > most_water / 10

    if notes.is_empty() and not has_changed { continue }
    shown = at
    rows.push([
      clock(frame.time),
      heel(frame.heel),
      wording.tilt(centidegrees(frame.position.attitude.trim), "fwd", "aft"),
      ship.draft(frame.position).to_fixed(2),
      volume(total_water(frame)),
      bar(frame.lean(), limit, max(worst_lean, limit)),
    ])

    for index, note in notes {
      if index > 0 { rows.push(List.filled(6, "")) }
      rows[rows.size - 1].push(note)
    }
  }

  unicode.format_table(rows, [:right, :right, :right, :right, :right])
}

fn total_water(frame: Frame) -> Int { frame.water.held().sum() }

const bar_width = 16

// The part that's within the limit is drawn with #, and any that's beyond it with !.
fn bar(lean: Centidegrees, limit: Centidegrees, full_scale: Centidegrees) -> Text {
  length = (lean * bar_width).ceil_div(full_scale)
  within = if lean > limit { limit * bar_width / full_scale } else { length }
  "#".repeat(within) + "!".repeat(length - within)
}

fn opening_title(ship: Ship, at: Size) -> Text {
  "{ship.openings[at].kind.name} \"{ship.openings[at].name}\""
}

fn describe(ship: Ship, event: Event, limit: Centidegrees) -> Text {
  match event {
    :goes_under(opening) => "{opening_title(ship, opening)} is under water"
    :floods(at, opening) =>
      "{ship.compartments[at].name} floods through {opening_title(ship, opening)}"
    :fills(at) => "{ship.compartments[at].name} is full"
    :starts(opening) => "{opening_title(ship, opening)} starts"
    :closes(opening) => "{opening_title(ship, opening)} closes"
    :passes_limit => "lean is over the limit of {degrees(limit)}"
    :returns_within_limit => "lean is back within the limit"
  }
}

fn last_note(end: Ending) -> Text {
  match end {
    :at_rest(_) => "end of the run"
    :unfinished => "end of the run, not yet at rest"
    :lost(loss) => "SHIP LOST: she {wording.loss(loss)}"
  }
}

fn compartments(ship: Ship, run: Run) -> Text {
  var rows: List<List<Text>> = [
    ["compartment", "holds m³", "most m³", "final m³", "flooded at", "first through"],
  ]
  for at, account in run.last().water.accounts {
    most =
      run.frames.map(frame => frame.water.accounts[at].held).max() else panic("a run has a frame")
    var row: List<Text> = [
      ship.compartments[at].name,
      volume(account.capacity),
      volume(most),
      volume(account.held),
    ]
    if account.first_opening is some(first) {
      wetted = run.frames.first_where(frame => frame.water.accounts[at].first_opening is not none)
        else panic("the last frame is one")
      row.append([clock(wetted.time), opening_title(ship, first)])
    } else {
      row.push(if ship.compartments[at].ballast > 0 { "ballast" } else { "dry" })
    }

    rows.push(row)
  }

  unicode.format_table(rows, [:left, :right, :right, :right, :right])
}

fn judgement(runs: Runs, limit: Centidegrees) -> Str {
  // She is called within the limit exactly if she never passed it, to either side, in either run.
  claim (result == "within") == runs.stays_within(limit)

  if runs.worst().lean() > limit { "OVER" } else { "within" }
}

fn summary(runs: Runs, end: Ending, limit: Centidegrees) -> Text {
  run = runs.worse()
  (worst, last) = (run.worst(), run.last())
  worst_line = "Worst lean: {heel(worst.heel)} at {clock(worst.time)}, {judgement(runs, limit)} the limit of {degrees(limit)}.\n"
  match end {
    :at_rest(since) =>
      worst_line + "Final lean: {heel(last.heel)}, at rest from {clock(run.frames[since].time)}.\n"
    :unfinished => worst_line
      + "She is not at rest by {clock(last.time)}, so worse may follow. Try a later --until.\n"
    :lost(loss) => "The ship is lost: she {wording.loss(loss)} at {clock(last.time)}. Her worst lean until then is {degrees(worst.lean())}.\n"
  }
}
