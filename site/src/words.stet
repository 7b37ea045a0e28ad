// The sentences that the page says about a chart.
import ./blowholes { badge }
import ./rules/cave { Tide }
import ./rules/report { Line, Report }

pub type Tone = calm | trouble
pub data Remark { text: Text, tone: Tone = :calm }

// What's wrong with the chart, if anything is.
pub fn trouble(report: Report, tide: Tide) -> Text? {
  if report.first_flag(tide) is some(line) { return about_line(line) }
  if report.stranded.has(true) { return "Rock has cut the hollows marked ! off from the sea." }
  none
}

pub fn progress(report: Report) -> Text {
  if report.met_count() < report.lines.size {
    "{report.met_count()} of {report.lines.size} readings met."
  } else {
    "Every reading is met, but not every hollow reaches the sea yet."
  }
}

pub fn about_line(line: Line) -> Text {
  gauge = line.gauge
  opening = "{badge(line.blowhole).letter} reads {gauge.reading} at {line.tide.name} tide"
  match gauge.verdict() {
    :too_much => "{opening}, but {gauge.settled} cells of air already reach it."
    :too_little => "{opening}, but the rock leaves room for only {gauge.possible}."
    :met | :undecided =>
      "{opening}. Your chart has {gauge.settled} settled, out of {gauge.possible} possible."
  }
}
