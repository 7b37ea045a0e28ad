// Everything that the page says about how a chart is going.
import ./cave { Cave, Tide }
import ./chart { Chart, Gauge, cut_off_hollows, gauge, is_solved, meets_readings }
import ./grid { Cells }
import ./survey { Survey }

// One number on one blowhole's sign.
pub data Line { blowhole: Int, tide: Tide, gauge: Gauge }

// The line has the counts that this chart gives its own blowhole at its own tide.
pub spec fn is_true_line(cave: Cave, chart: Chart, line: Line) -> Bool {
  0 <= line.blowhole < cave.blowholes.size
    and line.gauge == gauge(cave, chart, cave.blowholes[line.blowhole], line.tide)
}

pub type Report {
  pub readonly lines: List<Line>,
  pub readonly cut_off: Cells,
  pub readonly is_solved: Bool,
}
  // The lines go from the left blowhole to the right, and from high tide down to low.
  claim every at, line in @lines { line.blowhole == at / 3 and Int(line.tide) == 2 - at % 3 }

pub fn report_on(survey: Survey) -> Report {
  claim is_report_on(survey, result)
  claim result.cut_off == cut_off_hollows(survey.cave, survey.chart)
  claim result.is_solved == is_solved(survey.cave, survey.chart)

  Report {
    lines: List.filled_by(
      3 * survey.cave.blowholes.size,
      at => line_for(survey, at / 3, Tide.all[2 - at % 3]),
    ),
    cut_off: cut_off_hollows(survey.cave, survey.chart),
    is_solved: is_solved(survey.cave, survey.chart),
  }
}

fn line_for(survey: Survey, blowhole: Int, tide: Tide) -> Line {
  Line {
    blowhole,
    tide,
    gauge: gauge(survey.cave, survey.chart, survey.cave.blowholes[blowhole], tide),
  }
}

pub fn Report.line(self, blowhole: Int, tide: Tide) -> Line {
  require 0 <= blowhole < @lines.size / 3
  claim result.blowhole == blowhole and result.tide == tide and @lines.has(result)
  claim never panics

  @lines[3 * blowhole + 2 - Int(tide)]
}

pub fn Report.met_count(self) -> Int { @lines.count(line => line.gauge.verdict() == :met) }

// A flag at this tide comes first, since the player can see the reason for it.
pub fn Report.first_flag(self, tide: Tide) -> Line? {
  claim (result is none) == every line in @lines { not line.gauge.is_flagged() }
  claim if result is some(flag) { @lines.has(flag) and flag.gauge.is_flagged() }
  claim every line in @lines {
    if line.tide == tide and line.gauge.is_flagged() {
      result is some(flag) and flag.tide == tide and flag.blowhole <= line.blowhole
    }
  }

  @lines.filter(line => line.gauge.is_flagged()).min_by(line => line.tide != tide)
}

// The report has a true line for each of the survey's readings.
pub spec fn is_report_on(survey: Survey, report: Report) -> Bool {
  report.lines.size == 3 * survey.cave.blowholes.size
    and every line in report.lines { is_true_line(survey.cave, survey.chart, line) }
}

// A tally, or the answer to a pressed reading, has that blowhole's own counts at that tide.
pub proof fn line_is_the_one_asked_for(survey: Survey, report: Report, blowhole: Int, tide: Tide) {
  require is_report_on(survey, report) and 0 <= blowhole < survey.cave.blowholes.size
  claim report.line(blowhole, tide).gauge
    == gauge(survey.cave, survey.chart, survey.cave.blowholes[blowhole], tide)
}

// A reading counts as met just when the settled air equals it. So the page never says that all are
// met while one isn't, or the other way about.
pub proof fn met_count_is_true(survey: Survey, report: Report) {
  require is_report_on(survey, report)
  claim report.met_count() == report.lines.count(line => line.gauge.settled == line.gauge.reading)
  claim (report.met_count() == report.lines.size) == meets_readings(survey.cave, survey.chart)

  prove every index, blowhole in survey.cave.blowholes {
    every tide: Tide {
      if report.met_count() == report.lines.size {
        gauge(survey.cave, survey.chart, blowhole, tide).verdict() == :met
      }
    }
  } by {
    line_is_the_one_asked_for(survey, report, index, tide)
  }
}

// In a trial, a reading is flagged or a hollow is cut off just when it would be if the pencil were
// ink.
pub proof fn pencil_counts_as_ink(pencilled: Survey, inked: Survey) {
  require inked.cave == pencilled.cave and inked.trial is none and inked.ink() == pencilled.chart
  claim report_on(pencilled).lines == report_on(inked).lines
  claim report_on(pencilled).cut_off == report_on(inked).cut_off
}
