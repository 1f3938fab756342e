// Finds a changeover's two models in today's setups.
//
// Since Start, a model may have been renamed, or removed and then added or imported again. So it's
// found by its id, and failing that by its name. There are three ways, which differ only in whether
// a model that has a removed one's name stands in for it:
//
//   The model that has the name         loose_incoming   distinct_pair   strict_pair
//   was added after Start               yes              yes             yes
//   is a third that was there at Start  yes              yes             no
//   is the changeover's other model     yes              no              no
import ./logbook { Record }
import ./setups { Model, Setups }

// An early record has no id for one model or for both, so only the name can find those.
pub data Noted { id: Int?, name: Text }

// What a changeover noted of its models at Start. Those that were added later have ids from
// `next_id` up. An early record's is 0, so every model counts as added later, and `strict_pair`
// answers as `distinct_pair` does.
pub type NotedModels { pub readonly outgoing: Noted, pub readonly incoming: Noted, next_id: Int }

pub fn NotedModels.new(record: Record) -> NotedModels {
  NotedModels {
    outgoing: Noted { id: record.outgoing_id, name: record.journal.plan.outgoing },
    incoming: Noted { id: record.incoming_id, name: record.journal.plan.incoming },
    next_id: record.next_id,
  }
}

// This is for what a complete changeover left the line building. Close chooses that model to change
// from, and the doubt before Start has to agree with that choice. Neither needs the old model, so
// whichever has the name will do.
pub fn NotedModels.loose_incoming(self, line: Setups) -> Model? { @incoming.find(line) }

// This is for corrections. They compare values, so a stand-in that differs is shown up item by
// item. But a model that was compared with itself would seem to call for no change at all.
pub fn NotedModels.distinct_pair(self, line: Setups) -> (Model?, Model?) {
  @told_apart(@outgoing.find(line), @incoming.find(line))
}

// This is for Plan's warning about the open changeover. It compares no values, so a model that had
// only been renamed would silence it, though the line isn't being set up for that one.
pub fn NotedModels.strict_pair(self, line: Setups) -> (Model?, Model?) {
  @told_apart(
    @outgoing.find(line, lowest_stand_in: @next_id),
    @incoming.find(line, lowest_stand_in: @next_id),
  )
}

// A model that's found by name alone has to have an id from `lowest_stand_in` up.
fn Noted.find(self, line: Setups, lowest_stand_in: Int? = none) -> Model? {
  if line.models().first_where(model => model.id == @id) is some(model) { return model }
  namesake = try line.model_named(@name)
  if lowest_stand_in is some(lowest) and namesake.id < lowest { none } else { namesake }
}

// If one model was found for both, it's the incoming one only if it has that id. The other is gone.
fn NotedModels.told_apart(self, outgoing: Model?, incoming: Model?) -> (Model?, Model?) {
  if outgoing != incoming { return (outgoing, incoming) }
  if incoming?.id == @incoming.id { (none, incoming) } else { (outgoing, none) }
}
