import ../rules/leftovers { Leftovers }
import ../rules/wording
import ../state/floor
import ../state/planner

// Says so if the logbook gives reason to doubt that the line is set up for the outgoing model. It
// doesn't stop the changeover, since the crew may have put the stations back without the page.
pub view LeftoverWarning() {
  live left = Leftovers(floor.book)
  live last = @left.last_complete
  live changed = Set.of(@left.made_since.map(made => made.station)).keys()
  live is_other_model = @last is some(last)
    and planner.line.find_model(last.incoming_id, last.journal.plan.incoming)
      != planner.line.outgoing

  if not @is_other_model and @changed.is_empty() { return }
  <div class="alert warning">
    <p>
      if @is_other_model and @last is some(last) {
        "The last complete changeover left the line building {last.journal.plan.incoming}. "
      }
      if not @changed.is_empty() {
        "An abandoned changeover made changes at {@changed.join(", ")}. "
      }
      "This plan is right only if every station is set up for {planner.line.outgoing.name}, so check that first."
    </p>
    if not @changed.is_empty() {
      <ul>
        for at, made in @left.made_since key at {
          (from, to) = (wording.value(made.change.from), wording.value(made.change.to))
          <li>"{made.station}, {made.change.name}: " <strong>"{from} → {to}"</strong></li>
        }
      </ul>
    }
  </div>
}
