// Choosing the two models of the changeover, and keeping the list of all the line's models.
import icons { Icon }
import widgets/dialog
import ../rules/setups { Model }
import ../state/planner
import ./name_field { AddByName, NameField }

pub view ModelBar() {
  var is_managing = false

  <section class="panel model-bar">
    <ModelPicker
      label="Change from"
      chosen={planner.line.outgoing}
      other={planner.line.incoming}
      on.choose={planner.change(line => line.choose_outgoing(value))}
    />
    <button
      class="ghost icon"
      aria-label="Swap the models"
      data-tip="Swap the models"
      on.click={planner.change(line => line.swap_models())}
    >
      <Icon name={icons.arrow_left_right}/>
    </button>
    <ModelPicker
      label="Change to"
      chosen={planner.line.incoming}
      other={planner.line.outgoing}
      on.choose={planner.change(line => line.choose_incoming(value))}
    />
    <button class="manage" on.click={@is_managing = true}>"Add or rename models"</button>
  </section>
  if @is_managing { <ModelList on.close={@is_managing = false}/> }
}

// `other` is the other list's model, which can't be chosen here.
view ModelPicker(label: Str, chosen: Model, other: Model, on.choose: Int) {
  <label>
    {label}
    <select value={chosen.id} on.change={on.choose(value)}>
      for model in planner.line.models() {
        <option value={model.id} disabled={model.id == other.id}>{model.name}</option>
      }
    </select>
  </label>
}

view ModelList(on.close) {
  <dialog.Dialog aria-label="Models" on.close={on.close()}>
    <div class="stack">
      <h2>"Models"</h2>
      for model in planner.line.models() { <ModelRow model={model}/> }
      <AddByName
        noun="model"
        taken={planner.line.models().map(model => model.name)}
        on.add={planner.change(line => _ = line.add_model(value))}
      />
      <small class="muted">
        "A new model starts as a copy of {planner.line.outgoing.name}. The two in the changeover can't be removed."
      </small>
      <button class="primary" on.click={on.close()}>"Done"</button>
    </div>
  </dialog.Dialog>
}

view ModelRow(model: Model) {
  <div class="model-row">
    <NameField
      id="model-{model.id}"
      aria-label="Name of model {model.name}"
      name={model.name}
      on.rename={planner.change(line => line.rename_model(model.id, value))}
    />
    <button
      class="ghost icon"
      aria-label="Remove model {model.name}"
      disabled={not planner.line.others.has(model)}
      on.click={planner.change(line => line.remove_model(model.id))}
    >
      <Icon name={icons.trash_2}/>
    </button>
  </div>
}
