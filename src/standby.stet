// Flags the shifts in which a duty pump and its standby are both stopped, and finds those that need
// a caution because they would be if earlier work weren't finished.
import ./network { Id, Network, PumpPair }
import ./plan { Plan }
import ./schedule { Schedule, Steps }
import ./service { Flow, can_run, flow }

// A flag for a pair of pumps. `packages` are those that are to blame, in the plan's order. So are
// `valves`, which are on record though no package needs them.
pub data Clash { pair: PumpPair, packages: List<Size>, valves: List<Id> }

// A caution for a pair that has a pump to run only if these earlier packages are finished first,
// and these valves on record are reopened.
pub data Overrun { pair: PumpPair, to_finish: List<Size>, to_reopen: List<Id> }

// Only the clashes are flags. The rest are cautions.
pub data PumpWarnings {
  clashes: List<Clash>,
  // These pairs have a pump to run in this shift and in the one before, but not if the two overlap.
  changeovers: List<PumpPair>,
  overruns: List<Overrun>,
}

// What one package closes or works on in a shift, and the flow if that were all.
data Share { package: Size, alone: Flow }

// A valve on record that no package needs, and the flow if nothing else were closed.
data Leftover { valve: Id, alone: Flow }

pub fn check_shift(network: Network, plan: Plan, schedule: Schedule, shift: Size) -> PumpWarnings {
  require shift < schedule.shifts.size
  proved require schedule.shifts[shift].is_needed(plan.packages, schedule.isolations, shift)
  claim every pair: PumpPair {
    result.clashes.any(clash => clash.pair == pair)
      == (network.pump_pairs.has(pair)
        and not can_run(network, blocked_in(schedule.shifts[shift]), pair.duty)
        and not can_run(network, blocked_in(schedule.shifts[shift]), pair.standby))
  }

  claim every clash in result.clashes { names_enough(network, plan, schedule, shift, clash) }

  now = flow(network, blocked_in(schedule.shifts[shift]))
  PumpWarnings {
    clashes: find_clashes(network, plan, schedule, shift, now),
    changeovers: if shift == 0 {
      []
    } else {
      changeovers(network, schedule.shifts[shift - 1], now)
    },
    overruns: overruns(network, schedule, shift, now),
  }
}

fn find_clashes(
  network: Network,
  plan: Plan,
  schedule: Schedule,
  shift: Size,
  now: Flow,
) -> List<Clash> {
  require shift < schedule.shifts.size
  proved require schedule.shifts[shift].is_needed(plan.packages, schedule.isolations, shift)
  proved require now.is_for(network), every id in now.blocked { schedule.shifts[shift].blocks(id) }
  claim every pair: PumpPair {
    result.any(clash => clash.pair == pair)
      == (network.pump_pairs.has(pair) and now.stops_both(pair))
  }

  claim every clash in result { names_enough(network, plan, schedule, shift, clash) }

  stopped = network.pump_pairs.filter(pair => now.stops_both(pair))
  if stopped.is_empty() { return [] }

  shares = shares_of(network, plan, schedule, shift)
  leftovers = leftovers_of(network, schedule.shifts[shift])
  prove every id in now.blocked {
    (any share in shares { share.alone.blocked.has(id) })
      or any leftover in leftovers { leftover.valve == id }
  }

  clashes = stopped.map(pair => blame(network, now, shares, leftovers, pair))

  // Without the lemma, this search takes minutes.
  prove every clash in clashes { stop_both(network, shares, clash) }
  prove every clash in clashes { names_enough(network, plan, schedule, shift, clash) } by {
    shares_are_enough(network, plan, schedule, shift, shares, clash)
  }

  clashes
}

// Whether both pumps would stop for the clash's valves and what its packages close and work on,
// without the rest.
pub spec fn names_enough(
  network: Network,
  plan: Plan,
  schedule: Schedule,
  shift: Size,
  clash: Clash,
) -> Bool {
  opaque
  every blocked: Set<Id> {
    if (every at in clash.packages { has_share(blocked, plan, schedule, shift, at) })
        and (every id in clash.valves { blocked.has(id) }) {
      not can_run(network, blocked, clash.pair.duty)
        and not can_run(network, blocked, clash.pair.standby)
    }
  }
}

// Whether `blocked` has all that's closed or worked on for this package.
spec fn has_share(blocked: Set<Id>, plan: Plan, schedule: Schedule, shift: Size, at: Size) -> Bool {
  every id: Id {
    if is_down_to(plan, schedule, shift, at, id) { blocked.has(id) }
  }
}

spec fn is_down_to(plan: Plan, schedule: Schedule, shift: Size, at: Size, id: Id) -> Bool {
  shift < schedule.shifts.size
    and at < plan.packages.size
    and at < schedule.isolations.size
    and schedule.shifts[shift].blocks_for(plan.packages[at], schedule.isolations[at], shift, id)
}

pub fn blocked_in(steps: Steps) -> Set<Id> {
  claim every id: Id {
    result.has(id) == (steps.closed.has(id) or steps.worked_on.has(id))
  }

  steps.closed.union(steps.worked_on)
}

spec fn has_blocked(shares: [Share], package: Size, id: Id) -> Bool {
  any share in shares { share.package == package and share.alone.blocked.has(id) }
}

spec fn are_shares_of(shares: [Share], plan: Plan, schedule: Schedule, shift: Size) -> Bool {
  every at: Size, id: Id {
    is_down_to(plan, schedule, shift, at, id) == has_blocked(shares, at, id)
  }
}

// Whether the clash's valves and the shares of its packages are enough to stop both pumps.
spec fn stop_both(network: Network, shares: [Share], clash: Clash) -> Bool {
  opaque
  every blocked: Set<Id> {
    if (every id in clash.valves { blocked.has(id) }) and every at in clash.packages {
      every id: Id {
        if has_blocked(shares, at, id) { blocked.has(id) }
      }
    } {
      not can_run(network, blocked, clash.pair.duty)
        and not can_run(network, blocked, clash.pair.standby)
    }
  }
}

proof fn shares_are_enough(
  network: Network,
  plan: Plan,
  schedule: Schedule,
  shift: Size,
  shares: [Share],
  clash: Clash,
) {
  require are_shares_of(shares, plan, schedule, shift)
  require stop_both(network, shares, clash)
  claim names_enough(network, plan, schedule, shift, clash)
}

// A valve that no package in the shift needs is put down to the later ones that it's kept for.
fn shares_of(network: Network, plan: Plan, schedule: Schedule, shift: Size) -> List<Share> {
  require shift < schedule.shifts.size
  claim are_shares_of(result, plan, schedule, shift)

  var shares = List<Share>()
  for at, package in plan.packages {
    invariant every done: Size, id: Id {
      (done < at and is_down_to(plan, schedule, shift, done, id)) == has_blocked(shares, done, id)
    }

    isolation = schedule.isolations[at]
    blocked: List<Id> = if package.is_in(shift) {
      isolation.valves + isolation.sites
    } else if package.first_shift > shift {
      isolation.valves.filter(id => schedule.shifts[shift].kept_for_later.has(id))
    } else {
      []
    }

    if not blocked.is_empty() {
      shares.push(Share { package: at, alone: flow(network, Set.of(blocked)) })
    }
  }

  shares
}

fn leftovers_of(network: Network, steps: Steps) -> List<Leftover> {
  claim every id in steps.unneeded {
    any leftover in result { leftover.valve == id }
  }

  steps.unneeded.keys()
    .sorted()
    .map(valve => Leftover { valve, alone: flow(network, Set.of([valve])) })
}

// A package or a valve is to blame if it would stop one of the pumps by itself, or if it has one of
// the nearest closures. The second covers those that each close one of several ways to a pump.
fn blame(
  network: Network,
  now: Flow,
  shares: [Share],
  leftovers: [Leftover],
  pair: PumpPair,
) -> Clash {
  proved require now.is_for(network), now.stops_both(pair)
  proved require every id in now.blocked {
    (any share in shares { share.alone.blocked.has(id) })
      or any leftover in leftovers { leftover.valve == id }
  }

  claim result.pair == pair, stop_both(network, shares, result)

  causes = now.causes(network, pair.duty).union(now.causes(network, pair.standby))
  blamed = shares.filter_map(share => {
    if share.alone.stops_either(pair) or share.alone.blocked.has_any(causes) {
      share.package
    } else {
      none
    }
  })

  valves = leftovers.filter_map(leftover => {
    if leftover.alone.stops_either(pair) or causes.has(leftover.valve) {
      leftover.valve
    } else {
      none
    }
  })

  prove every id in causes { now.blocked.has(id) }
  prove every id in causes {
    valves.has(id) or any at in blamed { has_blocked(shares, at, id) }
  } by {
    if shares.first_where(share => share.alone.blocked.has(id)) is some(share) {
      prove has_blocked(shares, share.package, id)
    }
  }

  prove every blocked: Set<Id> {
    if every id in causes { blocked.has(id) } {
      not can_run(network, blocked, pair.duty) and not can_run(network, blocked, pair.standby)
    }
  }

  Clash { pair, packages: blamed, valves }
}

fn changeovers(network: Network, previous: Steps, now: Flow) -> List<PumpPair> {
  before = flow(network, blocked_in(previous))
  overlap = flow(network, before.blocked.union(now.blocked))
  network.pump_pairs.filter(pair => {
    overlap.stops_both(pair) and not before.stops_both(pair) and not now.stops_both(pair)
  })
}

// In a new plan nothing is finished, so what earlier shifts leave closed would in the end stop
// every pair. A pair that they stop by themselves is only pointed out again if this shift stops one
// of its pumps.
fn overruns(network: Network, schedule: Schedule, shift: Size, now: Flow) -> List<Overrun> {
  left_closed = schedule.left_closed(shift)
  if left_closed.is_empty() { return [] }

  before = flow(network, left_closed)
  overlap = flow(network, left_closed.union(now.blocked))
  at_risk = network.pump_pairs.filter(pair => {
    overlap.stops_both(pair)
      and not now.stops_both(pair)
      and (now.stops_either(pair) or not before.stops_both(pair))
  })

  at_risk.map(pair => {
    lost = [pair.duty, pair.standby].flat_map(pump => now.lost_routes(network, overlap, pump))
    in_the_way = Set.of(lost).intersection(left_closed).keys().sorted()
    held = in_the_way.filter(id => schedule.holds.has(id))
    Overrun {
      pair,
      to_finish: Set.of(held.flat_map(id => schedule.holds[id])).keys().sorted(),
      to_reopen: in_the_way.filter(id => not schedule.holds.has(id)),
    }
  })
}
