// A lane is the strip beside a scale's ticks where its labels go. It hands out each bit only once.

// In micrometers from the starting mark.
pub data Span { start: Int, end: Int }

pub spec fn overlap(a: Span, b: Span) -> Bool { max(a.start, b.start) < min(a.end, b.end) }

pub type Lane { pub readonly bounds: Span, pub readonly taken: List<Span> }
  claim every j in 0..@taken.size {
    every i in 0..j { not overlap(@taken[i], @taken[j]) }
  }
  claim every span in @taken { @bounds.start <= span.start and span.end <= @bounds.end }

pub fn Lane.new(bounds: Span) -> Lane { Lane { bounds, taken: [] } }

// Takes the span if all of it is free, and says whether it was.
pub fn Lane.reserve(edit self, span: Span) -> Bool {
  claim @taken == if result { old @taken + [span] } else { old @taken }
  claim result
    == (@bounds.start <= span.start
      and span.end <= @bounds.end
      and every other in old @taken { other.end <= span.start or span.end <= other.start })

  if span.start < @bounds.start or span.end > @bounds.end { return false }
  if @taken.any(other => other.start < span.end and span.start < other.end) { return false }
  @taken.push(span)
  true
}

// Gives a span back.
pub fn Lane.release(edit self, span: Span) {
  claim @taken == (old @taken).filter(other => other != span)

  @taken.retain(other => other != span)
}

spec fn is_clear(taken: [Span], start: Int, width: Int) -> Bool {
  every other in taken { other.end <= start or start + width <= other.start }
}

// Of the free spans of that width between 0 and `length`, the nearest to either of those ends.
pub fn Lane.room_near_ends(self, width: Int, length: Int) -> Span? {
  claim if result is some(room) {
    0 <= room.start
      and room.end == room.start + width
      and room.end <= length
      and is_clear(@taken, room.start, width)
  }

  claim every rival in 0..=length - width {
    if is_clear(@taken, rival, width) {
      result is some(room)
        and min(room.start, length - room.end) <= min(rival, length - width - rival)
    }
  }

  var first = 0, last = length - width
  while @obstacle(first, width) is some(other) {
    // No free room is skipped on the way up.
    invariant first >= 0 and every start in 0..first { not is_clear(@taken, start, width) }

    first = other.end
  }

  while @obstacle(last, width) is some(other) {
    invariant last <= length - width

    // Nor is any on the way down.
    invariant every start in last + 1..=length - width { not is_clear(@taken, start, width) }

    last = other.start - width
  }

  if first > last { return none }
  start = if first < length - width - last { first } else { last }
  Span { start, end: start + width }
}

fn Lane.obstacle(self, start: Int, width: Int) -> Span? {
  @taken.first_where(other => other.start < start + width and start < other.end)
}

// The span between two distances in millimeters.
pub fn span(start: F64, end: F64) -> Span {
  Span { start: micrometers(start), end: micrometers(end) }
}

// In millimeters.
pub fn Span.middle(self) -> F64 { F64(@start + @end) / 2000.0 }

fn micrometers(mm: F64) -> Int {
  (mm * 1000.0).round().to_int() else panic("a rule is finite")
}

test "spans may touch, but may not overlap or leave the lane" {
  var lane = Lane.new(span(0.0, 10.0))
  expect lane.reserve(span(2.0, 4.0)) and lane.reserve(span(4.0, 10.0))
  expect not lane.reserve(each(span(1.0, 2.001), span(2.5, 3.0), span(-0.001, 1.0)))
  expect lane.reserve(span(0.0, 2.0))
}
