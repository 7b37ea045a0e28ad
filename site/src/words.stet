// The sentences that the page says about a chart.
import ./blowholes { badge }
import ./rules/cave { Cave, Tide, higher }
import ./rules/chart { opposite }
import ./rules/clash { Budget, Clash }
import ./rules/deduce { Deduction }
import ./rules/hint { Hint }
import ./rules/report { Line, Report }

// What's wrong with the chart, if anything is.
pub fn trouble(report: Report, tide: Tide) -> Text? {
  if report.first_flag(tide) is some(line) { return about_line(line) }
  if report.cut_off.has(true) { return "Rock has cut the hollows marked ! off from the sea." }
  none
}

pub fn progress(report: Report) -> Text {
  if report.is_solved or report.met_count() < report.lines.size {
    "{report.met_count()} of {report.lines.size} readings met."
  } else {
    "Every reading is met, but not every hollow reaches the sea yet."
  }
}

pub const farewell = "Charted! The cave breathes with the sea. Slide the tide to make it spout."

// How much of a reading is settled.
pub fn tally(line: Line) -> Text { "{line.gauge.settled}/{line.gauge.reading}" }

pub fn about_line(line: Line) -> Text {
  gauge = line.gauge
  opening = "{badge(line.blowhole).letter} reads {gauge.reading} at {line.tide.name} tide"
  match gauge.verdict() {
    :too_much => "{opening}, but {gauge.settled} cells of air already reach it."
    :too_little => "{opening}, but the rock leaves room for only {gauge.possible}."
    :met | :undecided =>
      "{opening}. Your chart has {gauge.settled} settled, out of {gauge.possible} possible."
  }
}

// The first thing that a hint says, which leaves the reasoning to the player.
pub fn nudge(hint: Hint) -> Text {
  :deduction(found) = hint else return "The ringed cell is shaded wrongly."
  if not found.small_marks.is_empty() {
    return "Try the ringed cell each way, and follow where it leads. One way goes wrong."
  }

  match hint.tide() {
    some(tide) => "The ringed cell can be worked out from the {tide.name} tide readings."
    none => "The ringed cell can be worked out. Remember that every hollow reaches the sea."
  }
}

pub fn reasoning(found: Deduction, cave: Cave) -> Text {
  (mark, wrong) = (found.shading.mark, opposite(found.shading.mark))
  forced = match found.small_marks.size {
    0 => ""
    1 => "that would force the small mark, and then "
    else => "that would force the small marks, and then "
  }

  "It's {mark.name}. If it were {wrong.name}, {forced}{consequence(found.clash, cave)}."
}

fn consequence(clash: Clash, cave: Cave) -> Text {
  match clash {
    :cut_off => "a hollow would be cut off from the sea"
    :flagged(line) => overrun(line)
    :too_deep(budget) => overspend(budget)
    :joined(first, second, tide) => {
      letters = "{badge(first).letter} and {badge(second).letter}"
      readings = [first, second].map(index => "{cave.blowholes[index].reading.at(tide)}")
      "{letters} would share their air at {tide.name} tide, but they read {readings.join(" and ")}"
    }
  }
}

fn overrun(line: Line) -> Text {
  gauge = line.gauge
  amount = if gauge.verdict() == :too_much {
    "{gauge.settled} cells of air"
  } else {
    "room for only {gauge.possible}"
  }

  "{badge(line.blowhole).letter} would have {amount} at {line.tide.name} tide, but it reads {gauge.reading}"
}

fn overspend(budget: Budget) -> Text {
  (above, below) = (budget.need.above, budget.need.below)
  need = match higher(budget.tide) {
    some(next) => "{above} above the {next.name} line and {below} below it"
    none => "{below} cells"
  }

  "{badge(budget.blowhole).letter} would need {need} to reach the water at {budget.tide.name} tide, but it reads {budget.reading}"
}
