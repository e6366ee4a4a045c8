// Lemmas about chains of references.
part of resolve

// Each resource on the path refers to another one on it, or to `next`.
spec fn stays_within(picks: Map<Id, Variant>, path: Set<Id>, next: Id) -> Bool {
  every id in path {
    picks.get(id) is some(pick)
      and pick.value is :reference(target)
      and (target == next or path.has(target))
  }
}

proof fn ends_after(picks: Map<Id, Variant>, id: Id, steps: Steps) {
  require followed(picks, id, steps.count) is not :circular
  claim leads_to(picks, id, followed(picks, id, steps.count))
}

proof fn cycle_never_ends(picks: Map<Id, Variant>, path: Set<Id>, next: Id, id: Id, steps: Int) {
  require stays_within(picks, path, next), path.has(next), path.has(id)
  claim followed(picks, id, steps) is :circular
  decreases max(steps, 0)

  if steps > 0 and picks[id].value is :reference(target) {
    cycle_never_ends(picks, path, next, target, steps - 1)
  }
}

proof fn reference_shares_outcome(picks: Map<Id, Variant>, id: Id, target: Id) {
  require picks.get(id) is some(pick) and pick.value == :reference(target)
  claim every outcome: Outcome {
    if leads_to(picks, target, outcome) { leads_to(picks, id, outcome) }
  }

  prove every steps: Steps {
    if followed(picks, target, steps.count) is not :circular {
      leads_to(picks, id, followed(picks, target, steps.count))
    }
  } by {
    ends_after(picks, id, Steps { count: max(steps.count, 0) + 1 })
  }

  prove if leads_to(picks, target, :circular) {
    every steps: Steps { followed(picks, id, steps.count) is :circular }
  } by {
    prove every steps: Steps { followed(picks, id, steps.count) is :circular } by {
      still_going_after(picks, target, Steps { count: steps.count - 1 })
    }
  }
}

proof fn still_going_after(picks: Map<Id, Variant>, id: Id, steps: Steps) {
  require leads_to(picks, id, :circular)
  claim followed(picks, id, steps.count) is :circular
}

pub proof fn same_picks_lead_to_the_same(
  a: Map<Id, Variant>,
  b: Map<Id, Variant>,
  id: Id,
  from_a: Outcome,
  from_b: Outcome,
) {
  require every i: Id { a.get(i) == b.get(i) }
  require leads_to(a, id, from_a), leads_to(b, id, from_b)

  claim from_a == from_b

  prove every m: Steps { followed(a, id, m.count) == followed(b, id, m.count) } by {
    walks_agree(a, b, id, m.count, m.count)
  }

  prove every m: Steps {
    every n: Steps { do_agree(a, b, id, m.count, n.count) }
  }
}

// Two walks give the same outcome if they're as long as each other, or if both get to the end.
spec fn do_agree(a: Map<Id, Variant>, b: Map<Id, Variant>, id: Id, m: Int, n: Int) -> Bool {
  followed(a, id, m) == followed(b, id, n)
    or (m != n and (followed(a, id, m) is :circular or followed(b, id, n) is :circular))
}

proof fn walks_agree(a: Map<Id, Variant>, b: Map<Id, Variant>, id: Id, m: Int, n: Int) {
  require every i: Id { a.get(i) == b.get(i) }
  claim do_agree(a, b, id, m, n)
  decreases max(m, 0)

  if m > 0 and a.get(id) is some(pick) and pick.value is :reference(target) {
    walks_agree(a, b, target, m - 1, n - 1)
  }
}
