// Keeps the names of a scale's constants in the order of their pointers, so that no two cross.
import ./scales { Offset, full_length }

// A pointer runs from its constant's place to its tip, which is at the constant's name. Both are in
// billionths of the scale's length. A tip that's across a ring's starting mark is below 0 or above
// the full length.
pub data Pointer { place: Offset, tip: Int }

// Says whether two pointers cross, with the second taken so many times further around a ring. A
// straight scale's tips stay between its marks, so there that's only ever with no laps.
spec fn cross(a: Pointer, b: Pointer, laps: Int) -> Bool {
  (place, tip) = (b.place + laps * full_length, b.tip + laps * full_length)
  (a.place < place and a.tip > tip) or (a.place > place and a.tip < tip)
}

spec fn are_in_order(a: Pointer, b: Pointer) -> Bool {
  every laps: Int { not cross(a, b, laps) }
}

pub type Pointers { placed: List<Pointer> }
  claim every a in @placed {
    every b in @placed { are_in_order(a, b) }
  }

pub fn Pointers.new() -> Pointers { Pointers { placed: [] } }

pub spec fn Pointers.has_room_for(self, pointer: Pointer) -> Bool {
  every other in @placed { are_in_order(pointer, other) }
}

// The first and last spots where the tip for one more place would cross none of these pointers.
pub fn Pointers.room_at(self, place: Offset) -> (Int, Int) {
  claim every tip: Int {
    (result.0 <= tip <= result.1)
      == every other in @placed { are_in_order(Pointer { place, tip }, other) }
  }

  var first = Int.min_value(), last = Int.max_value()
  for other in @placed {
    (before, after) = other.room_at(place)
    first = max(first, before)
    last = min(last, after)
  }

  (first, last)
}

// Going around a ring, a pointer comes both before another place and after it. This gives its tip
// on the nearest lap each way.
fn Pointer.room_at(self, place: Offset) -> (Int, Int) {
  claim every tip: Int {
    (result.0 <= tip <= result.1) == are_in_order(Pointer { place, tip }, self)
  }

  apart = place - @place
  (back, ahead) = (apart.ceil_div(full_length) - 1, apart.floor_div(full_length) + 1)
  prove every tip: Int {
    if tip < @tip + back * full_length { cross(Pointer { place, tip }, self, back) }
  }

  prove every tip: Int {
    if tip > @tip + ahead * full_length { cross(Pointer { place, tip }, self, ahead) }
  }

  (@tip + back * full_length, @tip + ahead * full_length)
}

pub fn Pointers.add(edit self, pointer: Pointer) {
  proved require every other in @placed { are_in_order(pointer, other) }
  claim @placed == old @placed + [pointer]

  prove every other in @placed { are_in_order(other, pointer) } by { either_way(pointer, other) }
  @placed.push(pointer)
}

proof fn either_way(a: Pointer, b: Pointer) {
  require are_in_order(a, b)
  claim are_in_order(b, a)

  prove every laps: Int { not cross(b, a, laps) } by { prove not cross(a, b, -laps) }
}
