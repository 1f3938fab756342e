import ../state/floor

// Says so if the plan for next time ignores where the open changeover leaves the line.
pub view IgnoredModelWarning() {
  name = floor.ignored_model_name else return

  <p class="alert warning">
    "The open changeover leaves the line building {name}, but this plan starts from another model."
  </p>
}
