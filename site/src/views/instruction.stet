import icons { Icon }
import ../rules/plan { Change, Phase }
import ../rules/setups { Kind }
import ../rules/wording
import ./from_to { FromTo }

view KindIcon(kind: Kind) {
  <span class="kind {kind.name}" role="img" aria-label={kind.label} data-tip={kind.label}>
    match kind {
      :fixture => <Icon name={icons.wrench}/>
      :part => <Icon name={icons.box}/>
      :setting => <Icon name={icons.sliders_horizontal}/>
    }
  </span>
}

// One step in words, with the time that's allowed for it if it needs the station empty.
pub view Instruction(change: Change, phase: Phase) {
  words = wording.instruction(change, phase)

  <span class="instruction">
    <KindIcon kind={change.kind}/>
    <span class="words">
      <span class="title">{words.title}</span> " "
      <small>
        if words.values is [from, to] { <FromTo from={from} to={to}/> } else { {words.values[0]} }
      </small>
    </span>
    if phase == :fit {
      <small class="allowed">{wording.duration(change.seconds)}</small>
    }
  </span>
}
