// An open changeover keeps the plan that it started with. This finds where the setups have been
// corrected since, and now call for other changes.
import ./matching { NotedModels }
import ./plan { Change, Plan }
import ./setups { Item, Kind, Model, Setups, Station, is_same_name, name_key }

// `value` is what the new model now needs, and is empty if it doesn't use the item.
pub data Correction { station: Text, item: Text, value: Text }

// A plan can be compared with the setups only if they can be read, and still have both its models.
// `gone` has the plan's names for its models, and `incoming` is today's name.
pub type Finding =
  | unreadable
  | gone(names: List<Text>)
  | compared(incoming: Text, found: List<Correction>)

// Line shows this, and Close keeps its corrections. `line` is none if the setups can't be read.
pub fn check(work: Plan, noted: NotedModels, line: Setups?) -> Finding {
  today = line else return :unreadable
  match noted.distinct_pair(today) {
    (some(from), some(to)) => :compared(to.name, find(work, today.stations, from, to))
    (none, some(_)) => :gone([work.outgoing])
    (some(_), none) => :gone([work.incoming])
    (none, none) => :gone([work.outgoing, work.incoming])
  }
}

// A plan has no ids, so an item is known by the keys of its station's name and its own.
data ItemKey { station: Text, item: Text }

// This is all that's compared, so seconds and positions don't count.
data Need { at: ItemKey, kind: Kind, from: Text, to: Text }

// An item of a plan or of the setups, with its names as they're shown.
data Row { station: Text, item: Text, need: Need }

fn Row.new(station: Text, item: Text, kind: Kind, from: Text, to: Text) -> Row {
  at = ItemKey { station: name_key(station), item: name_key(item) }
  Row { station, item, need: Need { at, kind, from, to } }
}

fn Row.corrected_to(self, value: Text) -> Correction {
  Correction { station: @station, item: @item, value }
}

fn rows_of_plan(work: Plan) -> List<Row> {
  claim every station in work.stations {
    every it in station.changes {
      result.has(Row(station.name, it.name, it.kind, it.from, it.to))
    }
  }

  claim every row in result {
    any station in work.stations {
      any it in station.changes { row == Row(station.name, it.name, it.kind, it.from, it.to) }
    }
  }

  work.stations.flat_map(
    station => station.changes.map(it => Row(station.name, it.name, it.kind, it.from, it.to))
  )
}

fn rows_of_setups(stations: [Station], outgoing: Model, incoming: Model) -> List<Row> {
  claim every station in stations {
    every it in station.items {
      result.has(Row(station.name, it.name, it.kind, it.value(outgoing), it.value(incoming)))
    }
  }

  claim every row in result {
    any station in stations {
      any it in station.items {
        row == Row(station.name, it.name, it.kind, it.value(outgoing), it.value(incoming))
      }
    }
  }

  stations.flat_map(
    station => station.items.map(
      it => Row(station.name, it.name, it.kind, it.value(outgoing), it.value(incoming))
    )
  )
}

// How many more times the plan has this change than the setups call for it. It's a count, since an
// earlier version let two items share a name.
spec fn surplus_of(need: Need, planned: [Row], current: [Row]) -> Int {
  planned.count(row => row.need == need)
    - current.count(row => row.need == need and need.from != need.to)
}

spec fn is_disputed(at: ItemKey, planned: [Row], current: [Row]) -> Bool {
  any need: Need { need.at == at and surplus_of(need, planned, current) != 0 }
}

fn disputed_items(planned: [Row], current: [Row]) -> Set<ItemKey> {
  claim every at: ItemKey { result.has(at) == is_disputed(at, planned, current) }

  var surplus = Map<Need, Int>()
  for index, row in planned {
    invariant every need: Need {
      (surplus.get(need) else 0) == surplus_of(need, planned[..index], [])
    }

    surplus.get_or_insert(row.need, 0) += 1
  }

  for index, row in current {
    invariant every need: Need {
      (surplus.get(need) else 0) == surplus_of(need, planned, current[..index])
    }

    if row.need.from != row.need.to { surplus.get_or_insert(row.need, 0) -= 1 }
  }

  var disputed = Set<ItemKey>()
  for need, count in surplus {
    invariant every at: ItemKey {
      disputed.has(at) == any other: Need {
        other.at == at and (surplus.get(other) else 0) != 0 and not _rest.has(other)
      }
    }

    if count != 0 { disputed.add(need.at) }
  }

  disputed
}

spec fn is_change_for(change: Change, item: Item, outgoing: Model, incoming: Model) -> Bool {
  is_same_name(change.name, item.name)
    and change.kind == item.kind
    and change.from == item.value(outgoing)
    and change.to == item.value(incoming)
}

// They're in the setups' order, followed by any planned items that the setups no longer have.
pub fn find(work: Plan, stations: [Station], outgoing: Model, incoming: Model) -> List<Correction> {
  // Unless there's a warning, the plan has every change that's needed, and none that isn't.
  claim if result.is_empty() {
    every station in stations {
      every item in station.items {
        item.value(outgoing) == item.value(incoming) or any planned in work.stations {
          is_same_name(planned.name, station.name)
            and any change in planned.changes { is_change_for(change, item, outgoing, incoming) }
        }
      }
    }
  }

  claim if result.is_empty() {
    every planned in work.stations {
      every change in planned.changes {
        any station in stations {
          is_same_name(planned.name, station.name)
            and any item in station.items { is_change_for(change, item, outgoing, incoming) }
        }
      }
    }
  }

  compare(rows_of_plan(work), rows_of_setups(stations, outgoing, incoming))
}

fn compare(planned: [Row], current: [Row]) -> List<Correction> {
  claim every found: Correction {
    is_corrected = any row in current {
      found == row.corrected_to(row.need.to) and is_disputed(row.need.at, planned, current)
    }

    is_dropped = any row in planned {
      found == row.corrected_to("") and every other in current { other.need.at != row.need.at }
    }

    result.has(found) == (is_corrected or is_dropped)
  }

  // If nothing is found, no change is missing from the plan, and none in it is out of date.
  claim if result.is_empty() {
    (every row in current {
      row.need.from == row.need.to or planned.any(it => it.need == row.need)
    }) and every row in planned { current.any(it => it.need == row.need) }
  }

  disputed = disputed_items(planned, current)
  kept = Set.of(current.map(row => row.need.at))
  corrected = current.filter(row => disputed.has(row.need.at))
  dropped = planned.filter(row => not kept.has(row.need.at))
  corrected.map(row => row.corrected_to(row.need.to)) + dropped.map(row => row.corrected_to(""))
}
