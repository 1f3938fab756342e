import ../rules/corrections
import ../rules/logbook { Record }
import ../rules/matching { NotedModels }
import ../rules/plan { Plan }
import ../rules/setups { Model }
import ../rules/wording
import ../state/planner

// Says so if the setups no longer call for the open changeover's plan.
pub view CorrectionWarning(open: Record) {
  live work = open.journal.plan
  live models = NotedModels(open).distinct_pair(planner.line)

  // The sample is then only standing in, and the page already warns of that.
  if planner.is_unreadable { return }
  match @models {
    (some(outgoing), some(incoming)) => <Corrections
      work={@work}
      outgoing={outgoing}
      incoming={incoming}
    />
    (none, some(_)) => <Gone subject="{@work.outgoing} is"/>
    (some(_), none) => <Gone subject="{@work.incoming} is"/>
    (none, none) => <Gone subject="{@work.outgoing} and {@work.incoming} are"/>
  }
}

view Gone(subject: Str) {
  <p class="alert warning" role="alert">
    "{subject} gone from the setups, so this changeover's plan can't be checked against them."
  </p>
}

view Corrections(work: Plan, outgoing: Model, incoming: Model) {
  live found = corrections.find(work, planner.line.stations, outgoing, incoming)

  if @found.is_empty() { return }
  <div class="alert warning" role="alert">
    <p>
      "The setups have been corrected since Start, and the steps below haven't. {incoming.name} now needs:"
    </p>
    <ul>
      for at, correction in @found key at {
        <li>
          "{correction.station}, {correction.item}: "
          <strong>{wording.value(correction.value)}</strong>
        </li>
      }
    </ul>
  </div>
}
