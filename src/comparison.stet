// The report that compares sizes of duct.
import unicode
import ./ducts { Sizing, Trial }
import ./flooding { Centidegrees }
import ./wording { clock, degrees }

pub fn report(drawn: Sizing, tried: [Trial], limit: Centidegrees) -> Text {
  proved require ducts.is_in_order(tried)

  var rows: List<List<Text>> = [["area m²", "worst lean", "at", "final lean", "outcome"]]
  for trial in tried {
    label = if trial.sizing == drawn { "{areas(drawn)} (drawn)" } else { areas(trial.sizing) }
    leans: List<Text> = if trial.ending is :lost(_) {
      ["lost", "-", "-"]
    } else {
      [degrees(trial.worst_lean), clock(trial.worst_time), degrees(trial.final_lean)]
    }

    rows.push([label] + leans + [outcome(trial, limit)])
  }

  "Sizes of {names(drawn)}, judged by the worst lean of the entire run\n\n"
    + unicode.format_table(rows, [:left, :right, :right, :right])
    + "\n"
    + advice(tried, limit)
}

// Says which size a timeline is for, when it isn't the drawn one.
pub fn caption(sizing: Sizing) -> Text {
  if is_absent(sizing) {
    "without {names(sizing)}"
  } else {
    "with {names(sizing)} at {size(sizing)}"
  }
}

fn names(sizing: Sizing) -> Text { sizing.ducts.map(name => "\"{name}\"").join(" + ") }

fn is_absent(sizing: Sizing) -> Bool { sizing.areas.all(area => area == 0.0) }

fn areas(sizing: Sizing) -> Text {
  if is_absent(sizing) {
    "no duct"
  } else {
    sizing.areas.map(area => area.without_exponent()).join(" + ")
  }
}

fn size(sizing: Sizing) -> Text {
  if is_absent(sizing) { "no duct" } else { "{areas(sizing)} m²" }
}

fn outcome(trial: Trial, limit: Centidegrees) -> Text {
  claim (result == "within the limit")
    == (trial.ending is :at_rest(_) and trial.worst_lean <= limit)

  is_over = trial.worst_lean > limit
  match trial.ending {
    :lost(loss) => "she {wording.loss(loss)}"
    :unfinished => if is_over { "OVER the limit, and not yet at rest" } else { "not yet at rest" }
    :at_rest(_) => if is_over { "OVER the limit" } else { "within the limit" }
  }
}

fn advice(tried: [Trial], limit: Centidegrees) -> Text {
  proved require ducts.is_in_order(tried)

  // It never names a size unless she is afloat and at rest with it.
  claim before size(named) {
    any trial in tried {
      identical(named, trial.sizing) and trial.ending is :at_rest(_)
    }
  }

  // The only sizes that it names are those that `best` and `first_safe` chose.
  claim before size(named) {
    ducts.best(tried) is some(at) and identical(named, tried[at].sizing)
      or ducts.first_safe(tried, limit) is some(safe_at) and identical(named, tried[safe_at].sizing)
  }

  if tried.all(trial => trial.ending is :lost(_)) {
    return "The ship is lost with every size that was tried.\n"
  }

  var text = ""
  if ducts.best(tried) is some(best) {
    text += "Least worst lean: {degrees(tried[best].worst_lean)}, with {size(tried[best].sizing)}.\n"
  }

  if ducts.first_safe(tried, limit) is some(safe) {
    text += "Smallest that stays within {degrees(limit)}: {size(tried[safe].sizing)}.\n"
  } else {
    text += "No size that was tried brings her to rest without passing {degrees(limit)}.\n"
  }

  if tried.any(trial => trial.ending == :unfinished) {
    text += "Some runs ended before she was at rest, so a later --until may change this.\n"
  }

  text
}
