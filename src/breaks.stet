// Chooses where a scale changes its tick pattern.
import ./scales { Curve, Value }
import ./stretches { Gap }

// One way to cover a scale from its low end up to the last of `breaks`.
data Plan { breaks: List<Value>, divisions: Int }

// More ticks make a scale more precise. Of two plans with as many, the one that changes its pattern
// less often is easier to read.
fn Plan.is_better_than(self, other: Plan) -> Bool {
  (@divisions, other.breaks.size) > (other.divisions, @breaks.size)
}

// Returns the ends of the scale's stretches in rising order, or none if the gap is too wide for any
// chain of stretches to cover it.
pub fn choose(curve: Curve, gap: Gap) -> List<Value>? {
  candidates = curve.round_numbers()

  // The best plan that ends at each candidate, for those that can be reached.
  var plans: List<Plan> = [Plan { breaks: [try candidates.first()], divisions: 0 }]
  for high in candidates[1..] {
    if best_plan_to(curve, gap, plans, high) is some(plan) { plans.push(plan) }
  }

  breaks = plans[plans.size - 1].breaks
  if breaks.size > 1 and breaks.last() == candidates.last() { breaks } else { none }
}

// Adds a stretch that ends at `high` to whichever of the plans makes the most of it.
fn best_plan_to(curve: Curve, gap: Gap, plans: [Plan], high: Value) -> Plan? {
  var best: Plan? = none
  for plan in plans {
    low = plan.breaks[plan.breaks.size - 1]
    stretch = stretches.finest(curve, gap, low, high) else continue
    longer = Plan { breaks: plan.breaks + [high], divisions: plan.divisions + stretch.divisions() }
    if best is some(rival) and not longer.is_better_than(rival) { continue }
    best = longer
  }

  best
}
