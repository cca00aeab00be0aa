// The reports that compare sizes of duct, and cases.
import unicode
import ./ducts { Sizing, Trial }
import ./run { Centidegrees }
import ./survey { Finding, Plan }
import ./wording { clock, degrees }

// The sections that follow the timeline: each case at the size that is shown, and then each size in
// its worst case.
pub fn sections(plan: Plan, found: [Finding]) -> List<Text> {
  proved require ducts.is_ascending(plan.sizings)
  proved require every finding in found { survey.has_each_size(finding.tried, plan) }

  var written = List<Text>()
  if plan.scope == :all_cases { written.push(all_cases(plan, found)) }
  if not plan.sizings.is_empty() { written.push(all_sizes(plan, found)) }
  written
}

fn all_cases(plan: Plan, found: [Finding]) -> Text {
  proved require ducts.is_ascending(plan.sizings)
  proved require every finding in found { survey.has_each_size(finding.tried, plan) }

  var rows: List<List<Text>> = [headings("case")]
  for finding in found { rows.push(row(finding.case, finding.shown, plan.limit)) }
  if plan.sizings.is_empty() { return "All cases\n\n" + table_of(rows) }

  rows[0].push("smallest that serves")
  for at, finding in found {
    rows[at + 1].push(smallest_that_serves(finding.tried, plan.limit))
  }

  "All cases, {caption(plan.shown)}\n\n" + table_of(rows)
}

fn smallest_that_serves(tried: [Trial], limit: Centidegrees) -> Text {
  proved require ducts.is_in_order(tried)

  safe = ducts.first_safe(tried, limit) else return "none does"
  size(tried[safe].sizing)
}

fn all_sizes(plan: Plan, found: [Finding]) -> Text {
  proved require ducts.is_ascending(plan.sizings)
  proved require every finding in found { survey.has_each_size(finding.tried, plan) }

  // The advice is given every size. She is at rest with one only if she is in every case, and then
  // no case leans further than it says.
  claim before advice(judged, limit) {
    limit == plan.limit
      and survey.has_each_size(judged, plan)
      and every at, whole in judged { ducts.covers(whole, survey.by_case(found, at)) }
  }

  var rows: List<List<Text>> = [headings("area m²")], tried = List<Trial>()
  for at, sizing in plan.sizings {
    trial = ducts.over_all(survey.by_case(found, at))
    rows.push(row(label(sizing, plan.drawn), trial, plan.limit))
    tried.push(trial)
  }

  if plan.scope == :all_cases {
    rows[0].push("worst case")
    for at in 0..tried.size {
      rows[at + 1].push(found[ducts.worst_case(survey.by_case(found, at))].case)
    }
  }

  // The advice takes the first size that will do to be the smallest.
  proof survey.keeps_order(tried, plan)

  basis = if plan.scope == :all_cases { "every case" } else { "the entire run" }
  "Sizes of {names(plan.drawn)}, judged by the worst lean of {basis}\n\n"
    + table_of(rows)
    + "\n"
    + advice(tried, plan.limit)
}

fn headings(first: Str) -> List<Text> { [first, "worst lean", "at", "final lean", "outcome"] }

fn row(first: Str, trial: Trial, limit: Centidegrees) -> List<Text> {
  if trial.ending is :lost(_) { return [first, "lost", "-", "-", outcome(trial, limit)] }
  [
    first,
    degrees(trial.worst_lean),
    clock(trial.worst_time),
    degrees(trial.final_lean),
    outcome(trial, limit),
  ]
}

fn table_of(rows: [List<Text>]) -> Text {
  unicode.format_table(rows, [:left, :right, :right, :right])
}

fn label(sizing: Sizing, drawn: Sizing) -> Text {
  if sizing == drawn { "{areas(drawn)} (drawn)" } else { areas(sizing) }
}

// Says which size a timeline or a table of cases is for.
pub fn caption(sizing: Sizing) -> Text {
  if is_absent(sizing) {
    "without {names(sizing)}"
  } else {
    "with {names(sizing)} at {size(sizing)}"
  }
}

fn names(sizing: Sizing) -> Text { sizing.ducts.map(name => "\"{name}\"").join(" + ") }

fn is_absent(sizing: Sizing) -> Bool { sizing.areas.all(area => area == 0.0) }

fn areas(sizing: Sizing) -> Text {
  if is_absent(sizing) {
    "no duct"
  } else {
    sizing.areas.map(area => area.without_exponent()).join(" + ")
  }
}

fn size(sizing: Sizing) -> Text {
  if is_absent(sizing) { "no duct" } else { "{areas(sizing)} m²" }
}

fn outcome(trial: Trial, limit: Centidegrees) -> Text {
  claim (result == "within the limit")
    == (trial.ending is :at_rest(_) and trial.worst_lean <= limit)

  is_over = trial.worst_lean > limit
  match trial.ending {
    :lost(loss) => "she {wording.loss(loss)}"
    :unfinished => if is_over { "OVER the limit, and not yet at rest" } else { "not yet at rest" }
    :at_rest(_) => if is_over { "OVER the limit" } else { "within the limit" }
  }
}

fn advice(tried: [Trial], limit: Centidegrees) -> Text {
  proved require ducts.is_in_order(tried)

  // It never names a size unless she is afloat and at rest with it.
  claim before size(named) {
    any trial in tried {
      identical(named, trial.sizing) and trial.ending is :at_rest(_)
    }
  }

  // The only sizes that it names are those that `best` and `first_safe` chose.
  claim before size(named) {
    ducts.best(tried) is some(at) and identical(named, tried[at].sizing)
      or ducts.first_safe(tried, limit) is some(safe_at) and identical(named, tried[safe_at].sizing)
  }

  if tried.all(trial => trial.ending is :lost(_)) {
    return "The ship is lost with every size that was tried.\n"
  }

  var text = ""
  if ducts.best(tried) is some(best) {
    text += "Least worst lean: {degrees(tried[best].worst_lean)}, with {size(tried[best].sizing)}.\n"
  }

  if ducts.first_safe(tried, limit) is some(safe) {
    text += "Smallest that stays within {degrees(limit)}: {size(tried[safe].sizing)}.\n"
  } else {
    text += "No size that was tried brings her to rest without passing {degrees(limit)}.\n"
  }

  if tried.any(trial => trial.ending == :unfinished) {
    text += "Some runs ended before she was at rest, so a later --until may change this.\n"
  }

  text
}
