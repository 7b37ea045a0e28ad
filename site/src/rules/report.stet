// Everything that the page says about how a chart is going.
import ./cave { Tide }
import ./chart { Gauge, gauge, is_solved, stranded }
import ./grid { Cells }
import ./survey { Survey }

// One number on one blowhole's sign.
pub data Line { blowhole: Int, tide: Tide, gauge: Gauge }

pub data Report { lines: List<Line>, stranded: Cells, is_solved: Bool }

// The lines go from the left blowhole to the right, and from high tide down to low.
pub fn report_on(survey: Survey) -> Report {
  claim result.lines.size == 3 * survey.cave.blowholes.size
  claim result.stranded == stranded(survey.cave, survey.chart)
  claim result.is_solved == is_solved(survey.cave, survey.chart)
  claim every at, line in result.lines {
    line.blowhole == at / 3
      and Int(line.tide) == 2 - at % 3
      and line.gauge == gauge(survey.cave, survey.chart, survey.cave.blowholes[at / 3], line.tide)
  }

  Report {
    lines: List.filled_by(
      3 * survey.cave.blowholes.size,
      at => line_for(survey, at / 3, Tide.all[2 - at % 3]),
    ),
    stranded: stranded(survey.cave, survey.chart),
    is_solved: is_solved(survey.cave, survey.chart),
  }
}

fn line_for(survey: Survey, blowhole: Int, tide: Tide) -> Line {
  Line {
    blowhole,
    tide,
    gauge: gauge(survey.cave, survey.chart, survey.cave.blowholes[blowhole], tide),
  }
}

pub fn Report.line(self, blowhole: Int, tide: Tide) -> Line { @lines[3 * blowhole + 2 - Int(tide)] }

pub fn Report.met_count(self) -> Int { @lines.count(line => line.gauge.verdict() == :met) }

// A flag at this tide comes first, since the player can see the reason for it.
pub fn Report.first_flag(self, tide: Tide) -> Line? {
  @lines.filter(line => line.gauge.is_flagged()).min_by(line => line.tide != tide)
}
