// The next changeover has to start from the model that the open one leaves the line building.
import ./logbook { Record }
import ./matching { NotedModels }
import ./setups { Setups }

// Names the model that `open` leaves the line building, unless the chosen models are its own or
// begin with that one.
pub fn find_name(open: Record, line: Setups) -> Text? {
  spec follows = open.incoming_id == line.outgoing.id
  spec is_its_own = open.outgoing_id == line.outgoing.id and open.incoming_id == line.incoming.id

  // Among the models that were there at Start, names have no part in it.
  claim if line.outgoing.id < open.next_id and line.incoming.id < open.next_id {
    (result is none) == (follows or is_its_own)
  }

  (outgoing, incoming) = NotedModels(open).strict_pair(line)
  if incoming?.id == line.outgoing.id { return none }
  if outgoing?.id == line.outgoing.id and incoming?.id == line.incoming.id { return none }
  incoming?.name else open.journal.plan.incoming
}
