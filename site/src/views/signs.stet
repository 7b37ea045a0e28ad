// The signs that stand over the blowholes, each with its three readings.
import icons { Icon }
import ../blowholes { badge }
import ../play
import ../rules/cave { Tide }
import ../rules/chart { Verdict }
import ../rules/grid { Cell, column_of, row_of }
import ../rules/report { Line }

table spoken(verdict: Verdict) -> Str {
  :undecided  => ""
  :met        => ", met"
  :too_much   => ", too much air"
  :too_little => ", too little room"
}

pub view Signs() {
  <div class="signs" class.gone={play.is_won}>
    <div class="legend" aria-hidden="true">
      for tide in Tide.all.reversed() {
        <span class.current={tide == play.tide}>{tide.title}</span>
      }
    </div>
    for index, blowhole in play.cave.blowholes key index {
      <Sign index={index} cell={blowhole.cell}/>
    }
  </div>
}

view Sign(index: Int, cell: Cell) {
  <div
    class="sign"
    role="group"
    aria-label="Blowhole {badge(index).letter}"
    style.--column={column_of(cell)}
    style.--row={row_of(cell)}
    style.--color={badge(index).color}
  >
    <b aria-hidden="true">{badge(index).letter}</b>
    for line in play.report.lines.filter(line => line.blowhole == index) key line.tide {
      <Reading line={line}/>
    }
  </div>
}

view Reading(line: Line) {
  live verdict = line.gauge.verdict()

  <button
    class="plain reading {@verdict.name}"
    class.current={line.tide == play.tide}
    aria-label="{badge(line.blowhole).letter} at {line.tide.name} tide: {line.gauge.reading}{spoken(@verdict)}"
    on.click={play.inspect(line.blowhole, line.tide)}
  >
    "{line.gauge.reading}"
    match @verdict {
      :undecided => {}
      :met => <Icon name={icons.check}/>
      :too_much => <Icon name={icons.arrow_up}/>
      :too_little => <Icon name={icons.arrow_down}/>
    }
  </button>
}
