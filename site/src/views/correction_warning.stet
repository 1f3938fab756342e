import ../rules/corrections { Correction }
import ../rules/logbook { Record }
import ../rules/matching { NotedModels }
import ../rules/wording
import ../state/planner

// Says so if the setups no longer call for the open changeover's plan.
pub view CorrectionWarning(open: Record) {
  // These two stay the same through beats and ticks, so those don't check a long line again.
  live work = open.journal.plan
  live noted = NotedModels(open)
  live finding = corrections.check(@work, @noted, planner.readable_line)

  match @finding {
    :unreadable => {}  // The page already warns of that.
    :gone(names) => <Gone names={names}/>
    :compared(incoming, found) => <Corrections incoming={incoming} found={found}/>
  }
}

view Gone(names: [Text]) {
  verb = if names.size == 1 { "is" } else { "are" }

  <p class="alert warning" role="alert">
    "{names.join(" and ")} {verb} gone from the setups, so this changeover's plan can't be checked against them."
  </p>
}

view Corrections(incoming: Str, found: [Correction]) {
  if found.is_empty() { return }
  <div class="alert warning" role="alert">
    <p>
      "The setups have been corrected since Start, and the steps below haven't. {incoming} now needs:"
    </p>
    <ul>
      for at, correction in found key at {
        <li>
          "{correction.station}, {correction.item}: "
          <strong>{wording.value(correction.value)}</strong>
        </li>
      }
    </ul>
  </div>
}
