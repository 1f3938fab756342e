// A row for each station and a column for each beat, so that the gap shows as a staircase.
import ../rules/report { Report, StationReport }
import ../rules/wording

const most_axis_labels = 12

pub view Timeline(figures: Report) {
  label_every = max(1, figures.beats.ceil_div(most_axis_labels))

  <section class="panel">
    <header class="screen-title">
      <h2>"The gap, beat by beat"</h2>
      <div class="legend">
        <span class="key-old">"Old model"</span>
        <span class="key-gap">"Empty"</span>
        <span class="key-held">"Holding up the line"</span>
        <span class="key-new">"New model"</span>
        if figures.has_setters { <span class="key-waiting">"Waiting for a setter"</span> }
      </div>
    </header>
    <div class="timeline" style.--beats={max(1, figures.beats)}>
      for station in figures.stations { <Lane station={station}/> }
      <small class="muted">"Beat"</small>
      <div class="axis" aria-hidden="true">
        for count in 1..=figures.beats / label_every {
          <small class="muted" style.grid-column={count * label_every}>{count * label_every}</small>
        }
      </div>
    </div>
  </section>
}

fn describe(station: StationReport) -> Text {
  spans = station.spans
  parts = [
    ("Old model", spans.running_old),
    ("Empty", spans.empty),
    ("Holding up the line", spans.holding),
    ("New model", spans.running_new),
    ("Waiting for a setter", station.waits.size),
  ]
  parts
    .filter(((_, beats)) => beats > 0)
    .map(((label, beats)) => "{label} for {wording.beats(beats)}.")
    .join(" ")
}

data Stretch { key first: Int, beats: Int }

// Joins beats that follow one another, so that a long wait is one mark.
fn stretches(beats: [Size]) -> List<Stretch> {
  var joined = List<Stretch>()
  for at, beat in beats {
    if at > 0 and beats[at - 1] == beat - 1 {
      joined[joined.size - 1].beats += 1
    } else {
      joined.push(Stretch { first: beat, beats: 1 })
    }
  }

  joined
}

view Lane(station: StationReport) {
  words = describe(station)

  <span class.culprit={station.spans.holding > 0}>{station.name}</span>
  <div class="lane" tabindex="0" role="img" aria-label={words} data-tip={words}>
    <Span color="key-old" beats={station.spans.running_old}/>
    <Span color="key-gap" beats={station.spans.empty}/>
    <Span color="key-held" beats={station.spans.holding}/>
    <Span color="key-new" beats={station.spans.running_new}/>
    for stretch in stretches(station.waits) {
      <div class="key-waiting" style.--first={stretch.first + 1} style.--span={stretch.beats}></div>
    }
  </div>
}

view Span(color: Literal, beats: Int) {
  if beats > 0 { <span class={color} style.--span={beats}></span> }
}
