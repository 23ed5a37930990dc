// Why the best plan for each candidate in turn leads to the best of all the ways to break a scale.
part of breaks

// The plans start with the empty one, go on in rising order no further than `limit`, and each is
// what its fields say.
spec fn are_sound(curve: Curve, gap: Gap, ends: [Value], plans: [Plan], limit: Value) -> Bool {
  plans.size > 0
    and plans[0].chain.size == 0
    and (every j in 0..plans.size {
      every i in 0..j { plans[i].end < plans[j].end }
    })
    and every plan in plans {
      leads_to(curve, gap, ends, plan.chain, plan.end)
        and plan.divisions == spaces_in(plan.chain)
        and plan.end <= limit
    }
}

// The longer plan is the shorter one, and then one stretch up to `high`.
spec fn extends(curve: Curve, gap: Gap, shorter: Plan, high: Value, longer: Plan) -> Bool {
  last = longer.chain.last() else return false
  longer.chain == shorter.chain + [last]
    and longer.divisions == shorter.divisions + spaces_of(last)
    and longer.end == high
    and is_leg(curve, gap, last, shorter.end, high)
}

spec fn is_leg(curve: Curve, gap: Gap, stretch: Stretch, low: Value, high: Value) -> Bool {
  stretch.low == low
    and stretch.high == high
    and is_finest(curve, gap, stretch)
    and is_countable(curve, stretch)
}

// The plan is no worse than `start` would be with the stretch added.
spec fn matches(plan: Plan, start: Plan, stretch: Stretch) -> Bool {
  divisions = start.divisions + spaces_of(stretch)
  plan.divisions > divisions
    or (plan.divisions == divisions and plan.chain.size <= start.chain.size + 1)
}

// If a stretch leads from `start` to `high`, there's a best plan, and it matches going that way.
spec fn outdoes(curve: Curve, gap: Gap, best: Plan?, start: Plan, high: Value) -> Bool {
  every stretch: Stretch {
    if is_leg(curve, gap, stretch, start.end, high) {
      best is some(plan) and matches(plan, start, stretch)
    }
  }
}

// Adding a stretch to a plan can't reach `high` better than one of the plans already does.
spec fn is_settled(curve: Curve, gap: Gap, plans: [Plan], high: Value) -> Bool {
  every start in plans {
    every stretch: Stretch {
      if is_leg(curve, gap, stretch, start.end, high) {
        any plan in plans { plan.end == high and matches(plan, start, stretch) }
      }
    }
  }
}

// Some plan is no worse than the rival without its last stretch, and so, as the plans are settled,
// some plan is no worse than the whole rival.
proof fn some_plan_is_no_worse(
  curve: Curve,
  gap: Gap,
  ends: [Value],
  plans: [Plan],
  rival: [Stretch],
  end: Value,
) {
  require ends.size > 0 and are_sound(curve, gap, ends, plans, ends[ends.size - 1])
  require every high in ends { is_settled(curve, gap, plans, high) }
  require leads_to(curve, gap, ends, rival, end)
  claim any plan in plans { plan.end == end and is_no_worse(plan.chain, rival) }
  decreases rival.size

  last = rival.last() else {
    prove plans[0].end == end and is_no_worse(plans[0].chain, rival)
    return
  }

  rest = rival[..rival.size - 1]
  some_plan_is_no_worse(curve, gap, ends, plans, rest, last.low)
  if plans.first_where(plan => plan.end == last.low and is_no_worse(plan.chain, rest))
      is some(start) {
    // The rival's last stretch was tried after this plan too.
    prove any plan in plans { plan.end == end and matches(plan, start, last) }
  }
}
