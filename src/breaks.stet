// Chooses where a scale changes its tick pattern.
part proofs/breaks

import ./scales { Curve, Offset, Value, are_rising, full_length }
import ./stretches { Gap, Stretch, are_joined, is_countable, is_finest }

// One way to cover a scale from its low end up to `end`.
data Plan { chain: List<Stretch>, end: Value, divisions: Int }

// More ticks make a scale more precise. Of two plans with as many, the one that changes its pattern
// less often is easier to read.
fn Plan.is_better_than(self, other: Plan) -> Bool {
  (@divisions, other.chain.size) > (other.divisions, @chain.size)
}

// The stretches run end to end from the first of `ends` to `end`, break only at `ends`, and each
// have their finest subdivision, which can be counted.
pub spec fn leads_to(curve: Curve, gap: Gap, ends: [Value], chain: [Stretch], end: Value) -> Bool {
  ends.size > 0
    and are_joined(chain)
    and (every stretch in chain {
      is_finest(curve, gap, stretch) and is_countable(curve, stretch) and ends.has(stretch.high)
    })
    and if chain.size == 0 {
      end == ends[0]
    } else {
      chain[0].low == ends[0] and chain[chain.size - 1].high == end
    }
}

// The stretches are one of the ways to break a scale, from the first of `ends` to the last.
pub spec fn covers(curve: Curve, gap: Gap, ends: [Value], chain: [Stretch]) -> Bool {
  ends.size > 0 and chain.size > 0 and leads_to(curve, gap, ends, chain, ends[ends.size - 1])
}

// The number of spaces between the stretches' ticks, which is one less than the number of ticks.
pub spec fn spaces_in(chain: [Stretch]) -> Int { chain.sum(stretch => spaces_of(stretch)) }

pub spec fn spaces_of(stretch: Stretch) -> Int {
  if stretch.step <= 0 {
    0
  } else {
    (stretch.high.units - stretch.low.units) / stretch.step.units
  }
}

// The chain has more ticks than its rival, or as many, in no more stretches.
pub spec fn is_no_worse(chain: [Stretch], rival: [Stretch]) -> Bool {
  spaces_in(chain) > spaces_in(rival)
    or (spaces_in(chain) == spaces_in(rival) and chain.size <= rival.size)
}

// Returns the scale's stretches in rising order, or none if the gap is too wide for any chain of
// stretches to cover it.
pub fn choose(curve: Curve, gap: Gap) -> List<Stretch>? {
  claim if result is some(chain) { covers(curve, gap, candidates_of(curve, gap), chain) }
  claim every rival: List<Stretch> {
    if covers(curve, gap, candidates_of(curve, gap), rival) {
      result is some(chain) and is_no_worse(chain, rival)
    }
  }

  candidates = candidates_of(curve, gap)
  if candidates.is_empty() { return none }
  plans = best_plans(curve, gap, candidates)
  plan = plans[plans.size - 1]
  prove every rival: List<Stretch> {
    if covers(curve, gap, candidates, rival) {
      plan.end == candidates.last() and plan.chain.size > 0 and is_no_worse(plan.chain, rival)
    }
  } by {
    some_plan_is_no_worse(curve, gap, candidates, plans, rival, candidates[candidates.size - 1])
  }

  if plan.chain.size > 0 and plan.end == candidates.last() { plan.chain } else { none }
}

// The best plan that ends at each of `ends`, for those that can be reached.
fn best_plans(curve: Curve, gap: Gap, ends: [Value]) -> List<Plan> {
  proved require ends.size > 0 and are_rising(ends)
  claim are_sound(curve, gap, ends, result, ends[ends.size - 1])
  claim every high in ends { is_settled(curve, gap, result, high) }

  var plans: List<Plan> = [Plan { chain: [], end: ends[0], divisions: 0 }]
  for at in 1..ends.size {
    invariant are_sound(curve, gap, ends, plans, ends[at - 1])
    invariant every i in 0..at { is_settled(curve, gap, plans, ends[i]) }

    if best_plan_to(curve, gap, plans, ends[at]) is some(plan) { plans.push(plan) }
  }

  plans
}

// Adds a stretch that ends at `high` to whichever of the plans makes the most of it.
fn best_plan_to(curve: Curve, gap: Gap, plans: [Plan], high: Value) -> Plan? {
  claim if result is some(best) {
    any plan in plans { extends(curve, gap, plan, high, best) }
  }

  claim every plan in plans { outdoes(curve, gap, result, plan, high) }

  var best: Plan? = none
  for at, plan in plans {
    invariant every tried in plans[..at] { outdoes(curve, gap, best, tried, high) }

    stretch = stretches.finest(curve, gap, plan.end, high) else continue
    if not stretches.can_be_counted(curve, stretch) { continue }
    divisions = plan.divisions + stretch.divisions()
    longer = Plan { chain: plan.chain + [stretch], end: high, divisions }
    if best is some(rival) and not longer.is_better_than(rival) { continue }
    best = longer
  }

  best
}

// The value is on the scale, and for each of the two marks, it's on it or at least the gap from it.
pub spec fn is_clear_of_marks(curve: Curve, gap: Gap, value: Value) -> Bool {
  curve.offset(value) is some(offset)
    and (offset == 0 or offset >= gap)
    and (offset == full_length or offset <= full_length - gap)
}

// The values at which a stretch may begin or end.
pub fn candidates_of(curve: Curve, gap: Gap) -> List<Value> {
  claim are_rising(result)
  claim every value in result { is_clear_of_marks(curve, gap, value) }
  claim every i in 1..result.size - 1 { curve.round_numbers().has(result[i]) }
  claim every value in curve.round_numbers() {
    if is_clear_of_marks(curve, gap, value) { result.has(value) }
  }

  var candidates =
    curve.round_numbers().filter(value => clear_offset(curve, gap, value) is not none)
  [lowest, ..] = candidates else return []
  if last_tick(curve, gap, lowest, :down) is some(value) { candidates.insert(0, value) }
  if last_tick(curve, gap, candidates[candidates.size - 1], :up) is some(value) {
    candidates.push(value)
  }

  candidates
}

// The marks at a scale's ends look like ticks, so a tick has to be on a mark or keep the gap from
// it. Returns none for a value that does neither, or is off the scale.
fn clear_offset(curve: Curve, gap: Gap, value: Value) -> Offset? {
  claim (result is not none) == is_clear_of_marks(curve, gap, value)

  offset = try curve.offset(value)
  if [offset, full_length - offset].any(distance => 0 < distance < gap) { none } else { offset }
}

table Direction | sign: Int {
  down          | -1
  up            | 1
}

// Some scales don't end on a round number: the sines start at 5.739…°. This finds the last tick of
// the finest subdivision that runs from the round number `start` out to such an end.
fn last_tick(curve: Curve, gap: Gap, start: Value, direction: Direction) -> Value? {
  claim if result is some(last) {
    is_clear_of_marks(curve, gap, last)
      and if direction is :up { last > start } else { last < start }
  }

  for step in stretches.steps {
    if run_out(curve, gap, start, step * direction.sign) is some(value) { return value }
  }

  none
}

// Returns none if the ticks crowd on the way, or if there isn't room for even one.
fn run_out(curve: Curve, gap: Gap, start: Value, stride: Value) -> Value? {
  claim if result is some(last) {
    is_clear_of_marks(curve, gap, last) and if stride > 0 { last > start } else { last < start }
  }

  var value = start, offset = try curve.offset(start)
  while clear_offset(curve, gap, value + stride) is some(next) {
    if (next - offset).abs() < gap { return none }
    value += stride
    offset = next
  }

  if value == start { none } else { value }
}
