// Keeps the names of a scale's constants in the order of their pointers, so that no two cross.
import ./scales { Offset, full_length }

// A pointer runs from its constant's place to its name, in billionths of the scale's length. If the
// name has moved across a ring's starting mark, `name` is below 0 or above the full length.
pub data Pointer { place: Offset, name: Int }

// Says whether two pointers cross, with the second taken so many times further around a ring. A
// straight scale's names stay between its marks, so there that's only ever with no laps.
spec fn cross(a: Pointer, b: Pointer, laps: Int) -> Bool {
  (place, name) = (b.place + laps * full_length, b.name + laps * full_length)
  (a.place < place and a.name > name) or (a.place > place and a.name < name)
}

spec fn are_in_order(a: Pointer, b: Pointer) -> Bool {
  every laps: Int { not cross(a, b, laps) }
}

pub type Pointers { placed: List<Pointer> }
  claim every a in @placed {
    every b in @placed { are_in_order(a, b) }
  }

pub fn Pointers.new() -> Pointers { Pointers { placed: [] } }

// Says whether one more pointer would cross none of these.
pub fn Pointers.has_room_for(self, pointer: Pointer) -> Bool {
  @placed.all(other => keep_order(pointer, other))
}

pub fn Pointers.add(edit self, pointer: Pointer) {
  proved require @has_room_for(pointer)
  claim @placed == old @placed + [pointer]

  @placed.push(pointer)
}

// Two pointers meet wherever the distance between them passes through a whole number of laps.
fn keep_order(a: Pointer, b: Pointer) -> Bool {
  claim result == are_in_order(a, b)

  (places_apart, names_apart) = (a.place - b.place, a.name - b.name)
  next_lap = min(places_apart, names_apart).floor_div(full_length) + 1
  prove if next_lap * full_length < max(places_apart, names_apart) { cross(a, b, next_lap) }
  max(places_apart, names_apart) <= next_lap * full_length
}
