// The few people who make the changes, where the stations don't each have a crew. Setters count
// from 0 in the code, as stations do, and from 1 on the page.

pub const most_setters = 20

pub type SetterCount = Int where 1 <= it <= most_setters, "must be from 1 to 20, or blank"

// Where the setters are. `places` has each one's station, or none if they're free, so nobody can be
// in two places. With a crew at every station there are no setters, and nothing waits.
pub type Roster { pub readonly places: List<Size?>, pub readonly waiting: List<Size> }
  // No station has two setters.
  claim every one, place in @places {
    every other in 0..@places.size { place is none or other == one or @places[other] != place }
  }
  // No station waits if it has a setter, or while one is free.
  claim every station in @waiting { not @places.has(station) }
  claim @waiting.is_empty() or (@places.size > 0 and not @places.has(none))

pub fn Roster.new(count: SetterCount?) -> Roster {
  Roster { places: List.filled(count else 0, none), waiting: [] }
}

pub fn Roster.has_setters(self) -> Bool { not @places.is_empty() }

pub fn Roster.setter_at(self, station: Size) -> Size? { @places.find(station) }

// Whether the station has a setter, or is waiting for one.
pub fn Roster.covers(self, station: Size) -> Bool { @places.has(station) or @waiting.has(station) }

// Whether this follows from `was` with no send. One setter at most has moved, and not off
// unfinished work. If they took a station, no lower number was free, and no earlier station was
// waiting.
pub spec fn Roster.follows_unsent(self, was: Roster) -> Bool {
  @places.size == was.places.size and every setter, place in @places {
    if place != was.places[setter] {
      (every other in 0..@places.size { other == setter or @places[other] == was.places[other] })
        and (if was.places[setter] is some(left) { not @covers(left) })
        and if place is some(station) {
          (every lower in 0..setter { @places[lower] is not none })
            and every other in @waiting { station < other }
        }
    }
  }
}

// A station that has come to need a setter takes the lowest-numbered free one, or waits.
pub fn Roster.request(edit self, station: Size) {
  if not @has_setters() or @covers(station) { return }
  if @places.find(none) is some(setter) {
    @places[setter] = station
  } else {
    @waiting.push(station)
  }
}

// The setter at a finished station goes on to the earliest that's waiting, or is free.
pub fn Roster.release(edit self, station: Size) {
  setter = @setter_at(station) else return
  next = @waiting.min()
  @places[setter] = next
  @waiting.retain(other => other != next)
}

// Sends a setter to a waiting station, and the one that they leave waits instead. Returns false if
// there's no such setter, or the station isn't waiting.
pub fn Roster.send(edit self, setter: Size, station: Size) -> Bool {
  if setter >= @places.size or not @waiting.has(station) { return false }
  left = @places[setter] else panic("nobody is free while a station waits")
  @places[setter] = station
  @waiting.retain(other => other != station)
  @waiting.push(left)
  true
}
