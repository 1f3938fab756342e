import ../rules/wording
import ../state/floor
import ./from_to { FromTo }

// Says so if the logbook gives reason to doubt that the line is set up for the outgoing model. It
// adds no steps, since the crew may have put the stations back without the page.
pub view DoubtWarning() {
  doubt = floor.doubt else return
  stations = Set.of(doubt.made_since.map(made => made.station)).keys()

  <div class="alert warning">
    if not doubt.corrected.is_empty() {
      <p>"The setups were corrected during the last complete changeover, at these items:"</p>
      <ul>
        for at, it in doubt.corrected key at { <li>"{it.station}, {it.item}"</li> }
      </ul>
    }
    <p>
      if doubt.other_built is some(built) {
        "The last complete changeover left the line building {built}. "
      }
      if not stations.is_empty() {
        "An abandoned changeover made changes at {stations.join(", ")}. "
      }
      "This plan is right only if every station is set up for {doubt.model.name}, so check that first."
    </p>
    if not stations.is_empty() {
      <ul>
        for at, made in doubt.made_since key at {
          (from, to) = (wording.value(made.change.from), wording.value(made.change.to))
          <li>
            "{made.station}, {made.change.name}: " <strong><FromTo from={from} to={to}/></strong>
          </li>
        }
      </ul>
    }
  </div>
}
