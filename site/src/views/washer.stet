pub const last_stage = 4

// A washing machine, which gains its drum, its door and its controls as `stage` rises from 0.
pub view Washer(is_new: Bool, stage: Int) {
  <svg class="washer" class.new={is_new} viewBox="0 0 64 78" aria-hidden="true">
    <path class="feet" d="M8 74h9v4H8zM47 74h9v4h-9z"/>
    <rect class="frame" x="2" y="2" width="60" height="72" rx="6"/>
    <g class.missing={stage < 1}>
      <rect class="casing" x="2" y="2" width="60" height="72" rx="6"/>
      <path class="seam" d="M2 18h60"/>
      <circle class="opening" cx="32" cy="46" r="18"/>
    </g>
    <g class.missing={stage < 2}>
      <circle class="drum" cx="32" cy="46" r="15"/>
      <circle class="holes" class.spinning={stage == last_stage} cx="32" cy="46" r="9.55"/>
    </g>
    <g class.missing={stage < 3}>
      <circle class="door" cx="32" cy="46" r="18"/>
      <path class="shine" d="M22 42a11 11 0 0 1 7-7"/>
    </g>
    <g class.missing={stage < last_stage}>
      <rect class="control" x="7" y="7" width="15" height="7" rx="1.5"/>
      if is_new {
        <rect class="display" x="33" y="7" width="24" height="7" rx="1.5"/>
      } else {
        <circle class="control" cx="51" cy="10.5" r="4.5"/>
      }
    </g>
  </svg>
}
