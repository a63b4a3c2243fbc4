// Her tries side by side, as of a day that she picks.
import fields
import extra/data_table
import ../plot { Unit }
import ../readings
import ../rules/bill { Line }
import ../rules/tries { Entry, Standing }
import ../rules/winter { Day, DayNumber, recorded_days }
import ./chart { Chart }

// It's a separate download, so that the table's code doesn't hold up the page.
pub lazy view Comparison(compared: List<Entry>, edit day: DayNumber, edit unit: Unit) {
  <Chart compared={compared} unit={@unit} day={@day}/>
  <div class="choices">
    <div class="segmented" role="group" aria-label="Chart">
      for choice in Unit.all {
        <button aria-pressed={@unit == choice} on.click={@unit = choice}>{choice.label}</button>
      }
    </div>
    <label class="day">
      "As of the end of day {@day}"
      <input type="range" aria-label="Day" min="1" max={recorded_days} value={edit @day}/>
    </label>
  </div>
  <Standings standings={tries.standings(compared, @day)} day={@day}/>
}

// After the try's name, the table has a column for each of these.
type Figure = layers | open_vents | thermostat | leaked | line(Line) | total

const figures: List<Figure> = [Figure.layers, :open_vents, :thermostat, :leaked]
  + Line.all.map(line => Figure.line(line))
  + [Figure.total]

fn Figure.heading(self) -> Str {
  match self {
    :layers => "Layers"
    :open_vents => "Open vents"
    :thermostat => "Thermostat"
    :leaked => "Leaked"
    :line(line) => line.label
    :total => "Total"
  }
}

fn Figure.reading(self, ended: Day) -> Text {
  match self {
    :layers => "{ended.home.insulation.sum()}"
    :open_vents => "{ended.home.is_open.count(is_open => is_open)}"
    :thermostat => "{ended.home.thermostat} °C"
    :leaked => readings.liters(ended.leaked)
    :line(line) => readings.dollars(ended.bill.amount(line))
    :total => readings.dollars(ended.bill.total())
  }
}

// `cells` has a reading for each of the figures, unless the try didn't get that far.
data Row { name: Text, is_cheapest: Bool, cells: List<Text> }
Row is fields.Fields

fn row_of(standing: Standing) -> Row {
  Row {
    name: readings.try_name(standing.which),
    is_cheapest: standing.is_cheapest,
    cells: standing.figures.map(ended => figures.map(figure => figure.reading(ended))) else [],
  }
}

view Standings(standings: List<Standing>, day: DayNumber) {
  live columns = [data_table.column("name", "Try", sortable: false)]
    + figures
      .map(figure => figure.heading())
      .map(heading => data_table.column(heading, heading, numeric: true, has_data: false))
  live table = data_table.table(standings.map(row_of), row => row.name, @columns)

  <data_table.Table
    table={@table}
    label="The tries at the end of day {day}"
    class="standings pin-first"
  >
    view row(index, row) {
      if row.record.cells.is_empty() {
        <tr>
          <td>{row.record.name}</td>
          <td class="muted" colspan={figures.size}>"Hasn't reached the end of day {day}"</td>
        </tr>
      } else {
        <data_table.TableRow table={@table} index={index} row={row} cell={Cell}/>
      }
    }
  </data_table.Table>
}

view Cell(row: Row, field: Text) {
  if figures.find_where(figure => figure.heading() == field) is some(index) {
    {row.cells[index]}
  } else {
    {row.name}
    if row.is_cheapest { " " <span class="badge success">"Cheapest"</span> }
  }
}
