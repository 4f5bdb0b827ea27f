// A line for each road of a walk that has ended.
import extra/data_table

import ./rules/results { Line }
import ./stars { StarRow }
import ./words { clock, lanes_text }

table Column  | label: Str    | is_numeric: Bool {
  road        | "Road"        | true
  lanes       | "Lanes"       | false
  weather     | "Weather"     | false
  time        | "Time"        | false
  flaps       | "Flaps"       | true
  close_calls | "Close calls" | true
  stars       | "Stars"       | true
}

pub view WalkTable(lines: List<Line>) {
  live columns = Column.all.map(it => {
    data_table.column(it.name, it.label, sortable: false, numeric: it.is_numeric, has_data: false)
  })

  // `Cell` draws every cell from its Line, so a row is only that line's position.
  live roads = data_table.table(List.filled_by(lines.size, row => row), row => "{row}", @columns)

  <div class="walk-table">
    <data_table.Table table={@roads} label="The roads of this walk" cards={false}>
      view cell(row, field) {
        column = Column.from_name(field) else panic("there's no such column")
        <Cell line={lines[row]} column={column}/>
      }
    </data_table.Table>
  </div>
}

view Cell(line: Line, column: Column) {
  match column {
    :road => "{line.road}"
    :lanes => "{lanes_text(line.layout)}"
    :weather => "{line.layout.weather.name}"
    :time => "{clock(line.score.ticks)}"
    :flaps => "{line.score.flaps}"
    :close_calls => "{line.score.close_calls}"
    :stars => if line.stars is some(stars) { <StarRow stars={stars}/> } else { "Not crossed" }
  }
}
