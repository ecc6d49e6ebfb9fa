// Says which events someone holds, without listing them, and compares and combines such sets.
import ./desk { Desk }

// For each desk, how many of its events someone holds (a version vector). Those are always the
// desk's first ones, so the count says which.
pub type Version = List<Size>

// Names an event by its desk, and by how many events that desk had made before it.
pub data EventId { desk: Desk, number: Size }

pub fn EventId.is_in(self, version: Version) -> Bool {
  version.get(@desk) is some(count) and @number < count
}

// Says whether someone with `version` holds all that someone with `other` does.
pub fn covers(version: Version, other: Version) -> Bool {
  every desk, count in other { count <= version[desk] }
}

// Adds the events that `other` has.
pub fn include(edit version: Version, other: Version) {
  claim every id: EventId {
    id.is_in(version) == (id.is_in(old version) or id.is_in(other))
  }

  version.grow_to(other.size, 0)
  for desk, count in other { version[desk] = max(version[desk], count) }
}

// Leaves only the events that `other` has too.
pub fn keep_common(edit version: Version, other: Version) {
  claim version.size == min(old version.size, other.size)
  claim every desk, count in version { count == min((old version)[desk], other[desk]) }

  version.truncate(other.size)
  for desk in 0..version.size { version[desk] = min(version[desk], other[desk]) }
}
