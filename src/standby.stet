// Flags the shifts in which a duty pump and its standby are both stopped.
import ./network { Id, Network, PumpPair }
import ./plan { Plan }
import ./schedule { Schedule, Steps }
import ./service { Flow, can_run, flow }

// `packages` are those that are to blame, in the plan's order.
pub data Clash { pair: PumpPair, packages: List<Size> }

pub data Flags {
  clashes: List<Clash>,
  // These pairs have a pump to run in this shift and in the one before, but not if the two overlap.
  changeovers: List<PumpPair>,
  // These pairs have a pump to run in this shift only if some earlier packages are finished first.
  overruns: List<Clash>,
}

// What one package closes or works on in a shift, and the flow if that were all.
data Share { package: Size, alone: Flow }

pub fn check_shift(network: Network, plan: Plan, schedule: Schedule, shift: Size) -> Flags {
  require shift < schedule.shifts.size
  proved require schedule.shifts[shift].is_needed(plan.packages, schedule.isolations, shift)
  claim every pair: PumpPair {
    result.clashes.any(clash => clash.pair == pair)
      == (network.pump_pairs.has(pair)
        and not can_run(network, blocked_in(schedule.shifts[shift]), pair.duty)
        and not can_run(network, blocked_in(schedule.shifts[shift]), pair.standby))
  }

  claim every clash in result.clashes { names_enough(network, plan, schedule, shift, clash) }

  now = flow(network, blocked_in(schedule.shifts[shift]))
  stopped = network.pump_pairs.filter(pair => now.stops_both(pair))
  shares: List<Share> = if stopped.is_empty() {
    []
  } else {
    shares_of(network, plan, schedule, shift)
  }

  clashes = stopped.map(pair => Clash { pair, packages: blame(network, now, shares, pair) })

  // Without the lemma, this search takes minutes.
  prove every clash in clashes { names_enough(network, plan, schedule, shift, clash) } by {
    shares_are_enough(network, plan, schedule, shift, shares, clash)
  }

  Flags {
    clashes,
    changeovers: if shift == 0 {
      []
    } else {
      changeovers(network, schedule.shifts[shift - 1], now)
    },
    overruns: overruns(network, schedule, shift, now),
  }
}

// Whether both pumps would stop for what the clash's packages close and work on, without the rest.
pub spec fn names_enough(
  network: Network,
  plan: Plan,
  schedule: Schedule,
  shift: Size,
  clash: Clash,
) -> Bool {
  opaque
  every blocked: Set<Id> {
    if every at in clash.packages { has_share(blocked, plan, schedule, shift, at) } {
      not can_run(network, blocked, clash.pair.duty)
        and not can_run(network, blocked, clash.pair.standby)
    }
  }
}

// Whether `blocked` has all that's closed or worked on for this package.
spec fn has_share(blocked: Set<Id>, plan: Plan, schedule: Schedule, shift: Size, at: Size) -> Bool {
  every id: Id {
    if is_down_to(plan, schedule, shift, at, id) { blocked.has(id) }
  }
}

spec fn is_down_to(plan: Plan, schedule: Schedule, shift: Size, at: Size, id: Id) -> Bool {
  shift < schedule.shifts.size
    and at < plan.packages.size
    and at < schedule.isolations.size
    and schedule.shifts[shift].blocks_for(plan.packages[at], schedule.isolations[at], shift, id)
}

pub fn blocked_in(steps: Steps) -> Set<Id> {
  claim every id: Id {
    result.has(id) == (steps.closed.has(id) or steps.worked_on.has(id))
  }

  steps.closed.union(steps.worked_on)
}

spec fn has_blocked(shares: [Share], package: Size, id: Id) -> Bool {
  any share in shares { share.package == package and share.alone.blocked.has(id) }
}

spec fn are_shares_of(shares: [Share], plan: Plan, schedule: Schedule, shift: Size) -> Bool {
  every at: Size, id: Id {
    is_down_to(plan, schedule, shift, at, id) == has_blocked(shares, at, id)
  }
}

// Whether the shares of these packages are enough to stop both pumps.
spec fn stop_both(network: Network, shares: [Share], packages: [Size], pair: PumpPair) -> Bool {
  opaque
  every blocked: Set<Id> {
    if every at in packages {
      every id: Id {
        if has_blocked(shares, at, id) { blocked.has(id) }
      }
    } {
      not can_run(network, blocked, pair.duty) and not can_run(network, blocked, pair.standby)
    }
  }
}

proof fn shares_are_enough(
  network: Network,
  plan: Plan,
  schedule: Schedule,
  shift: Size,
  shares: [Share],
  clash: Clash,
) {
  require are_shares_of(shares, plan, schedule, shift)
  require stop_both(network, shares, clash.packages, clash.pair)
  claim names_enough(network, plan, schedule, shift, clash)
}

// A valve that no package in the shift needs is put down to the later ones that it's kept for.
fn shares_of(network: Network, plan: Plan, schedule: Schedule, shift: Size) -> List<Share> {
  require shift < schedule.shifts.size
  claim are_shares_of(result, plan, schedule, shift)

  var shares = List<Share>()
  for at, package in plan.packages {
    invariant every done: Size, id: Id {
      (done < at and is_down_to(plan, schedule, shift, done, id)) == has_blocked(shares, done, id)
    }

    isolation = schedule.isolations[at]
    blocked: List<Id> = if package.is_in(shift) {
      isolation.valves + isolation.sites
    } else if package.first_shift > shift {
      isolation.valves.filter(id => schedule.shifts[shift].kept_for_later.has(id))
    } else {
      []
    }

    if not blocked.is_empty() {
      shares.push(Share { package: at, alone: flow(network, Set.of(blocked)) })
    }
  }

  shares
}

// A package is to blame if it would stop one of the pumps by itself, or if it has one of the
// nearest closures. The second covers packages that each close one of several ways to a pump.
fn blame(network: Network, now: Flow, shares: [Share], pair: PumpPair) -> List<Size> {
  proved require now.is_for(network), now.stops_both(pair)
  proved require every id in now.blocked {
    any share in shares { share.alone.blocked.has(id) }
  }

  claim stop_both(network, shares, result, pair)

  causes = now.causes(network, pair.duty).union(now.causes(network, pair.standby))
  blamed = shares.filter_map(share => {
    stops_one = not share.alone.runs(pair.duty) or not share.alone.runs(pair.standby)
    if stops_one or share.alone.blocked.has_any(causes) { share.package } else { none }
  })

  prove every id in causes { now.blocked.has(id) }
  prove every id in causes {
    any at in blamed { has_blocked(shares, at, id) }
  } by {
    if shares.first_where(share => share.alone.blocked.has(id)) is some(share) {
      prove has_blocked(shares, share.package, id)
    }
  }

  prove every blocked: Set<Id> {
    if every id in causes { blocked.has(id) } {
      not can_run(network, blocked, pair.duty) and not can_run(network, blocked, pair.standby)
    }
  }

  blamed
}

fn changeovers(network: Network, previous: Steps, now: Flow) -> List<PumpPair> {
  before = flow(network, blocked_in(previous))
  overlap = flow(network, before.blocked.union(now.blocked))
  network.pump_pairs.filter(pair => {
    overlap.stops_both(pair) and not before.stops_both(pair) and not now.stops_both(pair)
  })
}

// In a new plan nothing is finished, so what earlier shifts leave closed would in the end stop
// every pair. A pair that they stop by themselves is only pointed out again if this shift stops one
// of its pumps.
fn overruns(network: Network, schedule: Schedule, shift: Size, now: Flow) -> List<Clash> {
  left_closed = schedule.left_closed(shift)
  if left_closed.is_empty() { return [] }

  before = flow(network, left_closed)
  overlap = flow(network, left_closed.union(now.blocked))
  at_risk = network.pump_pairs.filter(pair => {
    stops_one = not now.runs(pair.duty) or not now.runs(pair.standby)
    overlap.stops_both(pair)
      and not now.stops_both(pair)
      and (stops_one or not before.stops_both(pair))
  })

  at_risk.map(pair => {
    valves = [pair.duty, pair.standby].flat_map(pump => now.lost_routes(network, overlap, pump))
    awaited = valves.filter(id => left_closed.has(id)).flat_map(id => schedule.holds[id])
    Clash { pair, packages: Set.of(awaited).keys().sorted() }
  })
}
