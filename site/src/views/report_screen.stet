// The report on the changeover that's open, or on an earlier one.
import browser
import fields
import icons { Icon }
import locale
import extra/data_table
import ../rules/journal { Journal }
import ../rules/logbook { Record }
import ../rules/report { Report, StationReport }
import ../rules/wording
import ../state/floor
import ./from_to { FromTo, option_text }
import ./tables { all_rows }
import ./timeline { Timeline }

pub view ReportScreen() {
  var chosen: Int? = none
  live records = floor.book.records()
  live record = @records.first_where(it => it.number == @chosen) else @records.first()

  if floor.rehearsal is some(practice) {
    <ReportOn log={practice} caption="Rehearsal"/>
  } else if @record is some(record) {
    <ReportOn log={record.journal} caption={describe(record)}>
      if @records.size > 1 {
        <select aria-label="Changeover" value={record.number} on.change={@chosen = value}>
          for other in @records {
            work = other.journal.plan
            <option value={other.number}>
              "{other.number}. {option_text(work.outgoing, work.incoming)}"
            </option>
          }
        </select>
      }
    </ReportOn>
  } else {
    <h1>"Report"</h1>
    <p class="nothing">
      "Start a changeover under Line, and this will show which stations held it up."
    </p>
  }
}

fn describe(record: Record) -> Text {
  is_open = floor.book.open?.number == record.number
  state = if record.journal.replay().is_finished() {
    "Complete"
  } else if is_open {
    "Under way"
  } else {
    "Abandoned"
  }

  "{state}, started {locale.date_time(record.started)}"
}

view ReportOn(log: Journal, caption: Str, children: view()) {
  live figures = Report(log)

  <header class="screen-title">
    <hgroup>
      <h1>{@figures.headline()}</h1>
      <p><FromTo from={log.plan.outgoing} to={log.plan.incoming}/> " · {caption}"</p>
    </hgroup>
    <div class="row">
      children()
      <button on.click={Files.download(File([@figures.to_csv()], "changeover-report.csv"))}>
        <Icon name={icons.download}/>"Download"
      </button>
      <button on.click={Window.print()}><Icon name={icons.printer}/>"Print"</button>
    </div>
  </header>
  <Totals figures={@figures} beat_seconds={log.pacing.beat_seconds}/>
  if @figures.beats > 0 { <Timeline figures={@figures}/> }
  if @figures.held > 0 { <Culprits figures={@figures}/> }
  if @figures.has_setters { <Waits figures={@figures}/> }
}

view Totals(figures: Report, beat_seconds: Int) {
  expected = figures.stations.sum(station => station.expected)

  <dl class="totals">
    <Total label="Length" figure={wording.beats(figures.beats)}>
      {wording.duration(figures.beats * beat_seconds)}
    </Total>
    <Total label="Line held" figure={wording.beats(figures.held)}>
      "{wording.duration(figures.held * beat_seconds)}, against a forecast of {wording.duration(expected * beat_seconds)}"
    </Total>
    <Total label="Output lost" figure={figures.units_lost().with_noun("unit", "units")}>
      "{figures.empty_slots} to the gap and {figures.held} to holds"
    </Total>
  </dl>
}

view Total(label: Str, figure: Str, children: view()) {
  <div class="panel">
    <dt class="muted">{label}</dt>
    <dd class="figure">{figure}</dd>
    <dd class="muted">children()</dd>
  </div>
}

data Row { station: Size, name: Text, held: Int, expected: Int }
Row is fields.Fields

view Culprits(figures: Report) {
  live rows = figures.culprits().map(it => Row {
    station: it.station,
    name: it.name,
    held: it.spans.holding,
    expected: it.expected,
  })

  live columns = [
    data_table.column("name", "Station", width: 200, cell_class: "wrap"),
    data_table.column(
      "delays",
      "Steps still open while it was held",
      cell_class: "wrap",
      has_data: false,
    ),
    data_table.column("expected", "Forecast", width: 130),
    data_table.column("held", "Beats held", width: 130),
  ]
  var query = all_rows
  live table =
    data_table.table(@rows, row => "{row.station}", @columns, @query, on.query: @query = value)

  <section class="panel">
    <h2>"Stations that held up the line"</h2>
    <data_table.Table table={@table} label="Stations that held up the line" class="worksheet">
      view cell(row, field) {
        match field {
          "delays" => <Delays station={figures.stations[row.station]}/>
          "expected" => <span class="expected">{row.expected}</span>
          else => <strong>{@table.cell_text(row, field)}</strong>
        }
      }
    </data_table.Table>
  </section>
}

view Delays(station: StationReport) {
  <ul class="delays">
    for at, delay in station.delays key at {
      <li>
        {delay.text()}
        if delay.step.phase == :fetch {
          " " <span class="badge warning">"Could have been done early"</span>
        }
      </li>
    }
  </ul>
}

data WaitRow { station: Size, name: Text, beats: Int }
WaitRow is fields.Fields

view Waits(figures: Report) {
  live rows = figures.kept_waiting()
    .map(it => WaitRow { station: it.station, name: it.name, beats: it.waits.size })

  live columns = [
    data_table.column("name", "Station", sortable: false, cell_class: "wrap"),
    data_table.column("beats", "Beats waiting", sortable: false, width: 150),
  ]
  live table = data_table.table(@rows, row => "{row.station}", @columns, all_rows)

  <section class="panel waits">
    <h2>"Stations that waited for a setter"</h2>
    if @rows.is_empty() {
      <p class="muted">"No beat left a station waiting."</p>
    } else {
      <data_table.Table table={@table} label="Stations that waited for a setter"/>
    }
  </section>
}
