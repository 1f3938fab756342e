// The conveyor. It moves as one piece, so everything on it goes one station forward or nothing
// does. The old model's units come first, then a gap of empty slots, and then the new model's.

pub const widest_gap = 99

// With no gap, a station would never be empty, and so could never be changed.
pub type Gap = Int where 1 <= it <= widest_gap, "must be from 1 to 99 slots"

// Units are numbered away from the gap, so the last old unit and the first new one are both 1.
pub type Slot = old_unit(Int) | empty | new_unit(Int)

// Before any move, the last old unit is at the first station.
pub data Belt { gap: Gap, moves: Size = 0 }

// Stations count from 0. A place before the first or after the last is on the belt outside them.
// The range is wider than any list of stations, and narrow enough that no sum here overflows.
pub type Place = Int where -(1 << 60) <= it <= 1 << 60

// The rules are stated by these two places, which the code that enforces them never calls.
pub spec fn Belt.last_old_place(self) -> Int { @moves }

pub spec fn Belt.first_new_place(self) -> Int { @last_old_place() - @gap - 1 }

pub fn Belt.slot(self, place: Place) -> Slot {
  claim never panics
  claim match result {
    :old_unit(number) => number >= 1 and place == @last_old_place() + (number - 1)
    :empty => @first_new_place() < place < @last_old_place()
    :new_unit(number) => number >= 1 and place == @first_new_place() - (number - 1)
  }

  behind_last_old = @moves - place
  if behind_last_old <= 0 { return :old_unit(1 - behind_last_old) }
  if behind_last_old <= @gap { return :empty }
  :new_unit(behind_last_old - @gap)
}

pub fn Belt.move(edit self) {
  claim every place: i32 { @slot(Int(place) + 1) == (old self).slot(place) }
  claim @moves == old @moves + 1 and @gap == old @gap

  @moves += 1
}

// Returns the place that the first new unit would enter at the next move.
pub fn Belt.next_entry(self) -> Int {
  claim result == @first_new_place() + 1

  @moves - @gap
}

// Whether `ahead` was put on the belt before `behind`.
spec fn are_in_order(ahead: Slot, behind: Slot) -> Bool {
  match (ahead, behind) {
    (:old_unit(a), :old_unit(b)) => a > b
    (:new_unit(a), :new_unit(b)) => a < b
    (:new_unit(_), _) | (_, :old_unit(_)) => false
    else => true
  }
}

// No unit overtakes another, crosses the gap, or is in two places.
pub proof fn units_keep_their_order(belt: Belt, ahead: Place, behind: Place) {
  claim if ahead > behind { are_in_order(belt.slot(ahead), belt.slot(behind)) }
}

test "the gap follows the last old unit" {
  belt = Belt { gap: 2, moves: 4 }
  expect List.filled_by(6, place => belt.slot(place))
    == [:new_unit(2), :new_unit(1), :empty, :empty, :old_unit(1), :old_unit(2)]
  expect belt.next_entry() == 2
}
