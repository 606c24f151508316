// Flags the shifts in which a duty pump and its standby are both stopped.
import ./network { Id, Network, PumpPair }
import ./plan { Plan }
import ./schedule { Schedule, Steps }
import ./service { Flow, can_run, flow }

// `packages` are those that are to blame, in the plan's order.
pub data Clash { pair: PumpPair, packages: List<Size> }

pub data Flags {
  clashes: List<Clash>,
  // These pairs have a pump to run in this shift and in the one before, but not if the two overlap.
  changeovers: List<PumpPair>,
}

// What one package closes or works on in a shift, and the flow if that were all.
data Share { package: Size, alone: Flow }

pub fn check_shift(network: Network, plan: Plan, schedule: Schedule, shift: Size) -> Flags {
  require shift < schedule.shifts.size
  claim every pair: PumpPair {
    result.clashes.any(clash => clash.pair == pair)
      == (network.pump_pairs.has(pair)
        and not can_run(network, blocked_in(schedule.shifts[shift]), pair.duty)
        and not can_run(network, blocked_in(schedule.shifts[shift]), pair.standby))
  }

  now = flow(network, blocked_in(schedule.shifts[shift]))
  stopped = network.pump_pairs.filter(pair => now.stops_both(pair))
  shares: List<Share> = if stopped.is_empty() {
    []
  } else {
    shares_of(network, plan, schedule, shift)
  }

  Flags {
    clashes: stopped.map(pair => Clash { pair, packages: blame(network, now, shares, pair) }),
    changeovers: if shift == 0 {
      []
    } else {
      changeovers(network, schedule.shifts[shift - 1], now)
    },
  }
}

fn blocked_in(steps: Steps) -> Set<Id> {
  claim every id: Id {
    result.has(id) == (steps.closed.has(id) or steps.worked_on.has(id))
  }

  steps.closed.union(steps.worked_on)
}

// A valve that no package in the shift needs is put down to the later ones that it's kept for.
fn shares_of(network: Network, plan: Plan, schedule: Schedule, shift: Size) -> List<Share> {
  var shares = List<Share>()
  for at, package in plan.packages {
    isolation = schedule.isolations[at]
    blocked: List<Id> = if package.is_in(shift) {
      isolation.valves + isolation.sites
    } else if package.first_shift > shift {
      isolation.valves.filter(id => schedule.shifts[shift].kept_for_later.has(id))
    } else {
      []
    }

    if not blocked.is_empty() {
      shares.push(Share { package: at, alone: flow(network, Set.of(blocked)) })
    }
  }

  shares
}

// A package is to blame if it would stop one of the pumps by itself, or if it has one of the
// nearest closures. The second covers packages that each close one of several ways to a pump.
fn blame(network: Network, now: Flow, shares: [Share], pair: PumpPair) -> List<Size> {
  causes = now.causes(network, pair.duty).union(now.causes(network, pair.standby))
  shares.filter_map(share => {
    stops_one = not share.alone.runs(pair.duty) or not share.alone.runs(pair.standby)
    if stops_one or share.alone.blocked.has_any(causes) { share.package } else { none }
  })
}

fn changeovers(network: Network, previous: Steps, now: Flow) -> List<PumpPair> {
  before = flow(network, blocked_in(previous))
  overlap = flow(network, before.blocked.union(now.blocked))
  network.pump_pairs.filter(pair => {
    overlap.stops_both(pair) and not before.stops_both(pair) and not now.stops_both(pair)
  })
}
