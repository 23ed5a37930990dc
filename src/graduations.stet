// Graduates a whole scale: its stretches, end to end, and the ticks that they add up to.
import ./breaks { candidates_of, covers, is_clear_of_marks, is_no_worse, spaces_in }
import ./refusals { Refusal }
import ./scales { Curve, Offset, Scale, Value }
import ./stretches { Gap, Stretch, are_joined, is_countable, is_finest, respects_gap }

pub data Tick { value: Value, offset: Offset }

// Both lists are in rising order of value.
pub data Graduation { stretches: List<Stretch>, ticks: List<Tick> }

// No value has two ticks, and no two ticks are closer than the gap, be they neighbors or not.
pub spec fn are_distinct_and_clear(gap: Gap, ticks: [Tick]) -> Bool {
  every j in 0..ticks.size {
    every i in 0..j {
      ticks[i].value < ticks[j].value and ticks[j].offset - ticks[i].offset >= gap
    }
  }
}

pub spec fn are_in_place(curve: Curve, ticks: [Tick]) -> Bool {
  every tick in ticks { curve.offset(tick.value) == tick.offset }
}

// The values that a stretch's first so many steps land on.
pub spec fn landings(stretch: Stretch, count: Int) -> [Int] {
  range_list(0, count).map(i => stretch.low.units + stretch.step.units * (i + 1))
}

pub spec fn all_landings(stretch: Stretch) -> [Int] {
  if stretch.step <= 0 { return [] }
  landings(stretch, (stretch.high.units - stretch.low.units) / stretch.step.units)
}

// The ticks are the scale's lowest value, and then each step of each stretch, and nothing else.
pub spec fn are_ticks_of(lowest: Value, chain: [Stretch], ticks: [Tick]) -> Bool {
  values_of(ticks) == [lowest.units] + chain.flat_map(stretch => all_landings(stretch))
}

pub spec fn values_of(ticks: [Tick]) -> [Int] { ticks.map(tick => tick.value.units) }

pub spec fn spans(ticks: [Tick], value: Value) -> Bool {
  ticks.size > 0 and ticks[0].value <= value <= ticks[ticks.size - 1].value
}

// Returns none if the gap is too wide for the scale.
pub fn graduate(curve: Curve, gap: Gap) -> Graduation? {
  claim if result is some(graduation) {
    graduation.stretches.size > 0
      and are_joined(graduation.stretches)
      and every stretch in graduation.stretches { is_finest(curve, gap, stretch) }
  }

  claim if result is some(graduation) {
    every stretch in graduation.stretches { is_countable(curve, stretch) }
  }

  claim if result is some(graduation) {
    are_distinct_and_clear(gap, graduation.ticks) and are_in_place(curve, graduation.ticks)
  }

  claim if result is some(graduation) {
    graduation.stretches.size > 0
      and are_ticks_of(graduation.stretches[0].low, graduation.stretches, graduation.ticks)
  }

  // No tick crowds a mark, and the ticks reach as far as any round number that wouldn't.
  claim if result is some(graduation) {
    every tick in graduation.ticks { is_clear_of_marks(curve, gap, tick.value) }
  }

  claim if result is some(graduation) {
    every value in curve.round_numbers() {
      if is_clear_of_marks(curve, gap, value) { spans(graduation.ticks, value) }
    }
  }

  // Its stretches are one of the ways to break the scale, and no other is better. It's none only if
  // there's no way at all.
  claim if result is some(graduation) {
    covers(curve, gap, candidates_of(curve, gap), graduation.stretches)
      and graduation.ticks.size == spaces_in(graduation.stretches) + 1
  }

  claim every rival: List<Stretch> {
    if covers(curve, gap, candidates_of(curve, gap), rival) {
      result is some(graduation) and is_no_worse(graduation.stretches, rival)
    }
  }

  chain = try breaks.choose(curve, gap)
  Graduation { stretches: chain, ticks: ticks_of(curve, gap, chain) }
}

pub fn of_scale(scale: Scale, gap: Gap) -> Graduation {
  graduate(scale.curve, gap) else fail Refusal.too_crowded(scale)
}

fn tick_at(curve: Curve, value: Value) -> Tick {
  Tick { value, offset: curve.offset(value) else panic("a stretch lies on its scale") }
}

fn ticks_of(curve: Curve, gap: Gap, chain: [Stretch]) -> List<Tick> {
  proved require chain.size > 0 and are_joined(chain)
  proved require every stretch in chain {
    respects_gap(curve, gap, stretch.low, stretch.high, stretch.step)
  }

  claim are_distinct_and_clear(gap, result) and are_in_place(curve, result)
  claim are_ticks_of(chain[0].low, chain, result)
  claim result.size == spaces_in(chain) + 1
  claim result.size > 0 and result[0].value == chain[0].low
  claim result[result.size - 1].value == chain[chain.size - 1].high

  var ticks: List<Tick> = [tick_at(curve, chain[0].low)]
  for at, stretch in chain {
    // The prover can find this one by itself, but only after a long search.
    invariant are_distinct_and_clear(gap, ticks) and are_in_place(curve, ticks)
    invariant ticks[ticks.size - 1].value == if at == 0 { chain[0].low } else { chain[at - 1].high }

    add_ticks(curve, gap, stretch, edit ticks)
  }

  ticks
}

// The stretch's first tick is already there, as the last one of the stretch before it.
fn add_ticks(curve: Curve, gap: Gap, stretch: Stretch, edit ticks: List<Tick>) {
  proved require respects_gap(curve, gap, stretch.low, stretch.high, stretch.step)
  proved require ticks.size > 0 and ticks[ticks.size - 1].value == stretch.low
  proved require are_distinct_and_clear(gap, ticks) and are_in_place(curve, ticks)
  claim ticks.size > 0 and ticks[ticks.size - 1].value == stretch.high
  claim are_distinct_and_clear(gap, ticks) and are_in_place(curve, ticks)
  claim values_of(ticks) == values_of(old ticks) + all_landings(stretch)

  for i in 0..stretch.divisions() {
    invariant values_of(ticks) == values_of(old ticks) + landings(stretch, i)
    invariant ticks.size > 0 and ticks[ticks.size - 1].value == stretch.low + stretch.step * i
    invariant are_distinct_and_clear(gap, ticks) and are_in_place(curve, ticks)

    ticks.push(tick_at(curve, stretch.low + stretch.step * (i + 1)))
  }
}
