// Where each setter goes, and when.
import fields
import extra/data_table
import ../rules/forecast { Job }
import ../rules/journal { Pacing }
import ../rules/plan { Plan }
import ../rules/wording
import ./tables { all_rows }

data Row { setter: Size }
Row is fields.Fields

pub view Routes(work: Plan, pacing: Pacing) {
  live routes = forecast.routes(work, pacing)
  live rows = List.filled_by(@routes.size, setter => Row { setter })
  live columns = [
    data_table.column("name", "Setter", width: 96, has_data: false),
    data_table.column("route", "Stations, in order", cell_class: "wrap", has_data: false),
  ]
  live table = data_table.table(@rows, row => "{row.setter}", @columns, all_rows)

  <section class="panel routes">
    <hgroup>
      <h2>"Who goes where"</h2>
      <p>"Times are from the first beat."</p>
    </hgroup>
    <data_table.Table table={@table} label="Each setter's route" class="worksheet" cards={false}>
      view cell(row, field) {
        match field {
          "route" => <Route work={work} jobs={@routes[row.setter]}/>
          else => <strong>{wording.setter(row.setter)}</strong>
        }
      }
    </data_table.Table>
  </section>
}

view Route(work: Plan, jobs: List<Job>) {
  if jobs.is_empty() {
    <span class="badge">"Spare"</span>
  } else {
    <ol>
      for job in jobs {
        <li>
          <span>{work.stations[job.station].name}</span> " "
          <span>"{wording.duration(job.start)} to {wording.duration(job.end)}"</span>
        </li>
      }
    </ol>
  }
}
