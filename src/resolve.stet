// What each resource finally is on a device, once its references have been followed.
import ./config { Device }
import ./resources { Id, Table, Value, Variant }

part proofs/resolve

pub type Outcome =
  | found(Frozen<Value>)  // Shared by all the resources whose references lead to it.
  | missing(Id)  // The device accepts no variant of this resource, which may be one referred to.
  | circular

// Where following at most `steps` references leads. It's `circular` if that isn't enough.
pub spec fn followed(picks: Map<Id, Variant>, id: Id, steps: Int) -> Outcome {
  decreases max(steps, 0)

  pick = picks.get(id) else return :missing(id)
  :reference(target) = pick.value else return :found(Frozen.of(pick.value))
  if steps <= 0 { :circular } else { followed(picks, target, steps - 1) }
}

pub spec data Steps { count: Int }

// The references from `id` end at this outcome, or it's `circular` and they never end.
pub spec fn leads_to(picks: Map<Id, Variant>, id: Id, outcome: Outcome) -> Bool {
  if outcome is :circular {
    every steps: Steps { followed(picks, id, steps.count) is :circular }
  } else {
    any steps: Steps { followed(picks, id, steps.count) == outcome }
  }
}

pub spec fn resolves_to(resources: Table, device: Device, id: Id, outcome: Outcome) -> Bool {
  any picks: Map<Id, Variant> {
    resources.are_picks(device, picks) and leads_to(picks, id, outcome)
  }
}

// Resolves every resource that the table names.
pub fn resolve(resources: Table, device: Device) -> Map<Id, Outcome> {
  claim every id, _ in resources.names {
    result.get(id) is some(outcome) and resolves_to(resources, device, id, outcome)
  }

  // Following references comes to an end, whatever chains and cycles they form.
  claim terminates
  claim never panics

  follow_all(resources.picks(device), resources.names)
}

// Resolves every resource that the table names from the default variants alone. No device can stand
// in for this, since any device accepts every density.
pub fn resolve_defaults(resources: Table) -> Map<Id, Outcome> {
  claim every id, _ in resources.names {
    result.get(id) is some(outcome) and any picks: Map<Id, Variant> {
      resources.are_defaults(picks) and leads_to(picks, id, outcome)
    }
  }

  claim terminates
  claim never panics

  follow_all(resources.defaults(), resources.names)
}

// Each resource ends at a value on the device, and not at a missing variant or in a cycle.
pub spec fn has_every_value(resources: Table, device: Device) -> Bool {
  every id, _ in resources.names { resolve(resources, device).get(id) is some(:found(_)) }
}

fn follow_all(picks: Map<Id, Variant>, names: Map<Id, Text>) -> Map<Id, Outcome> {
  claim every id, _ in names {
    result.get(id) is some(outcome) and leads_to(picks, id, outcome)
  }

  var outcomes = Map<Id, Outcome>()
  for id, _ in names { follow(picks, id, edit outcomes) }
  outcomes
}

// Records the outcome of `start` and of each resource on the way, so no chain is walked twice.
fn follow(picks: Map<Id, Variant>, start: Id, edit outcomes: Map<Id, Outcome>) {
  proved require every id, outcome in outcomes { leads_to(picks, id, outcome) }
  claim every id, outcome in outcomes { leads_to(picks, id, outcome) }
  claim outcomes.has(start) and every id, _ in old outcomes { outcomes.has(id) }

  var path = Set<Id>(), at = start, end = Outcome.circular
  loop {
    // Each pass adds a new resource to the path, and the path only holds those that were picked.
    decreases picks.count((id, _) => not path.has(id))
    invariant end is :circular and (at == start or path.has(start))

    // This is why coming back to the path means that the references never end.
    invariant stays_within(picks, path, at)
    invariant every id in path {
      every outcome: Outcome {
        if leads_to(picks, at, outcome) { leads_to(picks, id, outcome) }
      }
    }

    if outcomes.get(at) is some(known) {
      end = known
      break
    }

    pick = picks.get(at) else {
      end = :missing(at)
      break
    }

    :reference(target) = pick.value else {
      end = :found(Frozen.of(pick.value))
      break
    }

    if path.has(at) {
      prove every steps: Steps { followed(picks, at, steps.count) is :circular } by {
        cycle_never_ends(picks, path, at, at, steps.count)
      }

      break
    }

    proof reference_shares_outcome(picks, at, target)
    path.add(at)
    at = target
  }

  for id in path { outcomes[id] = end }

  outcomes[at] = end
}
