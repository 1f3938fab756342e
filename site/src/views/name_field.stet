import widgets/toasts
import ../rules/setups { Name, is_same_name, name_from }
import ./saving_field { TextField }

// Renames something as soon as the person leaves the field. A blank name is turned down.
pub view NameField(id: HtmlName, name: Text, on.rename: Name, ...input) {
  fn rename(typed: Str) {
    if name_from(typed) is some(new_name) {
      on.rename(new_name)
    } else {
      toasts.show("A name can't be blank.", kind: :warning)
    }
  }

  <TextField id={id} saved={name} on.save={rename(value)} .../>
}

// Adds something that needs only a name, which mustn't be one of those that are `taken`.
pub view AddByName(noun: Str, taken: [Name], on.add: Name) {
  var typed = ""
  live is_taken = name_from(@typed) is some(name) and taken.any(other => is_same_name(other, name))

  fn add() {
    on.add(name_from(@typed) else return)
    @typed = ""
  }

  <form on.submit={add()}>
    <input aria-label="New {noun}" placeholder="New {noun}" autocomplete="off" value={edit @typed}/>
    <button aria-label="Add {noun}" disabled={name_from(@typed) is none or @is_taken}>"Add"</button>
    if @is_taken {
      <small class="danger" role="status">"There's already a {noun} with that name."</small>
    }
  </form>
}
