// A line for each road of a walk that has ended.
import fields
import extra/data_table

import ./rules/results { Line }
import ./stars { StarRow }
import ./words { clock, lanes_text }

data Cells {
  road: Int,
  lanes: Text,
  weather: Text,
  time: Text,
  flaps: Int,
  close_calls: Int,
  stars: Int,
}

Cells is fields.Fields

fn cells_of(line: Line) -> Cells {
  Cells {
    road: line.road,
    lanes: lanes_text(line.layout),
    weather: line.layout.weather.name,
    time: clock(line.score.ticks),
    flaps: line.score.flaps,
    close_calls: line.score.close_calls,
    stars: line.stars else 0,
  }
}

pub view WalkTable(lines: List<Line>) {
  live columns = [
    ("road", "Road"), ("lanes", "Lanes"), ("weather", "Weather"), ("time", "Time"),
    ("flaps", "Flaps"), ("close_calls", "Close calls"), ("stars", "Stars"),
  ].map(((field, label)) => data_table.column(field, label, sortable: false))
  live roads = data_table.table(lines.map(cells_of), it => "{it.road}", @columns)

  <div class="walk-table">
    <data_table.Table table={@roads} label="The roads of this walk" cards={false}>
      view cell(row, field) {
        if field != "stars" {
          "{@roads.cell_text(row, field)}"
        } else if row.stars > 0 {
          <StarRow stars={row.stars}/>
        } else {
          "Not crossed"
        }
      }
    </data_table.Table>
  </div>
}
