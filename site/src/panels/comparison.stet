// Her tries side by side, as of a day that she picks.
import fields
import extra/data_table
import ../plot { Unit }
import ../readings
import ../rules/bill { Line }
import ../rules/tries { Entry, Standing }
import ../rules/winter { DayNumber, recorded_days }
import ./chart { Chart }

// It's a separate download, so that the table's code doesn't hold up the page.
pub lazy view Comparison(compared: List<Entry>, edit day: DayNumber, edit unit: Unit) {
  <Chart compared={compared} unit={@unit} day={@day}/>
  <div class="choices">
    <div class="segmented" role="group" aria-label="Chart">
      for choice in Unit.all {
        <button aria-pressed={@unit == choice} on.click={@unit = choice}>{choice.label}</button>
      }
    </div>
    <label class="day">
      "As of the end of day {@day}"
      <input type="range" aria-label="Day" min="1" max={recorded_days} value={edit @day}/>
    </label>
  </div>
  <Standings standings={tries.standings(compared, @day)} day={@day}/>
}

// `figures` has the text under each column after the first, unless the try didn't get that far.
data Row { name: Text, is_cheapest: Bool, figures: List<Text> }
Row is fields.Fields

const headings: List<Str> =
  ["Layers", "Open vents", "Thermostat", "Leaked"] + Line.all.map(line => line.label) + ["Total"]

fn row_of(standing: Standing) -> Row {
  Row {
    name: readings.try_name(standing.which),
    is_cheapest: standing.is_cheapest,
    figures: standing.figures.map(figures_of) else [],
  }
}

fn figures_of(ended: winter.Day) -> List<Text> {
  var figures: List<Text> = [
    "{ended.home.insulation.sum()}",
    "{ended.home.is_open.count(is_open => is_open)}",
    "{ended.home.thermostat} °C",
    readings.liters(ended.leaked),
  ]

  for line in Line.all { figures.push(readings.dollars(ended.bill.amount(line))) }
  figures.push(readings.dollars(ended.bill.total()))
  figures
}

view Standings(standings: List<Standing>, day: DayNumber) {
  live columns = [data_table.column("name", "Try", sortable: false)]
    + headings.map(heading => data_table.column(heading, heading, numeric: true, has_data: false))
  live table = data_table.table(standings.map(row_of), row => row.name, @columns)

  <data_table.Table
    table={@table}
    label="The tries at the end of day {day}"
    class="standings pin-first"
  >
    view row(index, row) {
      if row.record.figures.is_empty() {
        <tr>
          <td>{row.record.name}</td>
          <td class="muted" colspan={headings.size}>"Hasn't reached the end of day {day}"</td>
        </tr>
      } else {
        <data_table.TableRow table={@table} index={index} row={row} cell={Cell}/>
      }
    }
  </data_table.Table>
}

view Cell(row: Row, field: Text) {
  if headings.find(field) is some(index) {
    {row.figures[index]}
  } else {
    {row.name}
    if row.is_cheapest { " " <span class="badge success">"Cheapest"</span> }
  }
}
