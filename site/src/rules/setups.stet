// What the planner enters: the stations of the line, and what each model needs at each of them.
import json { Json }
import unicode

pub type Name = Text where not it.is_blank(), "can't be blank"
pub type WorkSeconds = Int where 0 <= it <= 86_400, "must be from 0 to 86,400 seconds"

pub table Kind | label: Str {
  fixture      | "Fixture"
  part         | "Part"
  setting      | "Setting"
}

pub Kind is Json

pub data Model is Json { key id: Int, name: Name }

// One thing that may vary between models. `seconds` is how long it takes to change, and `values`
// has each model's value under that model's id.
pub data Item is Json {
  key id: Int,
  kind: Kind,
  name: Name,
  seconds: WorkSeconds,
  values: Map<Int, Text>,
}

pub data Station is Json { key id: Int, name: Name, items: List<Item> = [] }

// The line changes over from `outgoing` to `incoming`. `others` are the rest of its models.
pub data Setups is Json {
  outgoing: Model,
  incoming: Model,
  others: List<Model> = [],
  stations: List<Station> = [],
  next_id: Int,
}

// A stray space or an invisible character would make two texts differ that look the same on the
// page.
fn tidied(typed: Str) -> Text {
  var kept = "", previous: Char = ' '
  for char in typed.chars {
    // Outside ASCII, a joiner or a variation selector changes how the character before it is drawn.
    is_shaping = char is '\u{200c}' | '\u{200d}' | '\u{fe00}'..='\u{fe0f}'
        | '\u{e0100}'..='\u{e01ef}'
      and previous > '\u{7f}'
    if unicode.is_default_ignorable(char) and not is_shaping { continue }
    previous = if char.is_space() { ' ' } else { char }
    kept.push_char(previous)
  }

  unicode.nfc(kept.words().list().join(" "))
}

pub fn name_from(typed: Str) -> Name? { Name.of(tidied(typed)) }

// An earlier version saved names without tidying them.
pub fn name_key(name: Str) -> Text { unicode.name_key(tidied(name)) }

pub fn is_same_name(a: Str, b: Str) -> Bool { name_key(a) == name_key(b) }

// This is empty if the model doesn't use the item.
pub fn Item.value(self, model: Model) -> Text {
  claim if @values.has(model.id) { result == @values[model.id] } else { result.is_empty() }

  @values.get(model.id) else ""
}

// Case is kept, since mA isn't MA.
pub fn Item.set_value(edit self, model: Model, typed: Str) { @values[model.id] = tidied(typed) }

pub fn Setups.new(outgoing: Name, incoming: Name) -> Setups {
  Setups {
    outgoing: Model { id: 1, name: outgoing },
    incoming: Model { id: 2, name: incoming },
    next_id: 3,
  }
}

fn Setups.new_id(edit self) -> Int {
  @next_id += 1
  @next_id - 1
}

// Returns all the models, in the order in which they were added.
pub fn Setups.models(self) -> List<Model> {
  (@others + [@outgoing, @incoming]).sorted_by(model => model.id)
}

pub fn Setups.model_named(self, name: Str) -> Model? {
  @models().first_where(model => is_same_name(model.name, name))
}

// Takes on a whole other line. A model whose name is known keeps its id, and the rest get new ones.
// So do all the stations and items, so that none is mistaken for one that was here before.
pub fn Setups.replace_with(edit self, take line: Setups) {
  line.next_id = max(line.next_id, @next_id)
  var ids = Map<Int, Int>()
  for model in line.models() {
    ids[model.id] = @model_named(model.name)?.id else line.new_id()
  }

  line.outgoing.id = ids[line.outgoing.id]
  line.incoming.id = ids[line.incoming.id]
  for edit model in line.others { model.id = ids[model.id] }
  var stations = replace(edit line.stations, [])
  for edit station in stations {
    station.id = line.new_id()
    for edit item in station.items {
      item.id = line.new_id()
      item.values = Map.of(item.values.keys(), id => (ids[id], item.values[id]))
    }
  }

  self = Setups { ..line, stations }
}

// Models mostly resemble each other, so a new one starts as a copy of the outgoing one.
pub fn Setups.add_model(edit self, name: Name) -> Model {
  model = Model { id: @new_id(), name }
  for edit station in @stations {
    for edit item in station.items { item.values[model.id] = item.value(@outgoing) }
  }

  @others.push(model)
  model
}

pub fn Setups.rename_model(edit self, id: Int, name: Name) {
  if @outgoing.id == id { @outgoing.name = name }
  if @incoming.id == id { @incoming.name = name }
  if edit @others.first_where(model => model.id == id) is some(model) { model.name = name }
}

// The outgoing and incoming models can't be removed.
pub fn Setups.remove_model(edit self, id: Int) {
  at = @others.find_where(model => model.id == id) else return
  _ = @others.remove(at)
  for edit station in @stations {
    for edit item in station.items { _ = item.values.swap_remove(id) }
  }
}

pub fn Setups.swap_models(edit self) { @outgoing = replace(edit @incoming, @outgoing) }

pub fn Setups.choose_incoming(edit self, id: Int) {
  claim @outgoing == old @outgoing
  claim if (old @others).any(it => it.id == id) { @incoming.id == id } else { self == old self }

  at = @others.find_where(model => model.id == id) else return
  @incoming = replace(edit @others[at], @incoming)
}

pub fn Setups.choose_outgoing(edit self, id: Int) {
  claim @incoming == old @incoming
  claim if (old @others).any(it => it.id == id) { @outgoing.id == id } else { self == old self }

  at = @others.find_where(model => model.id == id) else return
  @outgoing = replace(edit @others[at], @outgoing)
}

// Unlike `choose_outgoing`, this also takes the incoming model, and then swaps the two.
pub fn Setups.make_outgoing(edit self, id: Int) {
  if id == @incoming.id { @swap_models() } else { @choose_outgoing(id) }
}

// Adds a station to the end of the line, and returns its id.
pub fn Setups.add_station(edit self, name: Name) -> Int {
  id = @new_id()
  @stations.push(Station { id, name })
  id
}

pub fn Setups.station(self, id: Int) -> edit Station? {
  @stations.first_where(station => station.id == id)
}

pub fn Setups.rename_station(edit self, id: Int, name: Name) {
  if edit @station(id) is some(station) { station.name = name }
}

pub fn Setups.remove_station(edit self, id: Int) { @stations.retain(station => station.id != id) }

// `values` begins with the model to change from, and any model that it leaves out gets that one's
// value. A blank there would tell the crew to remove the item.
pub fn Setups.add_item(
  edit self,
  station_id: Int,
  kind: Kind,
  name: Name,
  seconds: WorkSeconds,
  values: [(Model, Text)],
) {
  require not values.is_empty()

  var item = Item { id: @new_id(), kind, name, seconds, values: Map() }
  for (model, value) in values { item.set_value(model, value) }
  (_, from) = values[0]
  for model in @models() {
    if not item.values.has(model.id) { item.set_value(model, from) }
  }

  if edit @station(station_id) is some(station) { station.items.push(item) }
}

pub fn Setups.change_item(edit self, id: Int, change: fn(edit Item)) {
  for edit station in @stations {
    if edit station.items.first_where(item => item.id == id) is some(item) { change(edit item) }
  }
}

pub fn Setups.remove_item(edit self, id: Int) {
  for edit station in @stations { station.items.retain(item => item.id != id) }
}

fn repeats_in(names: [Name]) -> List<Name> {
  var seen = Set<Text>()
  names.filter(name => not seen.add(name_key(name)))
}

// Lists the names that two models, two stations or two of a station's items share. That would leave
// the crew unsure which one a step means.
pub fn Setups.repeated_names(self) -> List<Name> {
  var groups = @stations.map(station => station.items.map(item => item.name))
  groups.push(@stations.map(station => station.name))
  groups.push(@models().map(model => model.name))
  groups.flat_map(names => repeats_in(names))
}

// Finds a repeat that an edit has made. Setups that an earlier version saved may have some already.
pub fn Setups.name_repeated_since(self, before: Setups) -> Name? {
  (now, earlier) = (@repeated_names(), before.repeated_names())
  now.first_where(
    name => now.count(it => is_same_name(it, name)) > earlier.count(it => is_same_name(it, name))
  )
}
