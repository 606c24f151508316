// Finds which jobs the same valves would serve, to help the planner group them.
import ./isolation { Isolation, surround, usable_valves }
import ./network { Network }
import ./plan { Job, Plan }
import ./schedule { site_of }

// How each job would be isolated by itself, by its tag.
pub type Grouping { alone: Map<Text, Isolation> }

pub fn Grouping.new(network: Network, plan: Plan) -> Grouping {
  every_valve = usable_valves(network, Set())
  var alone = Map<Text, Isolation>()
  for job in plan.planned_jobs() + plan.unplanned {
    if alone.has(job.tag) { continue }
    site = site_of(network, job)
    alone[job.tag] = if every_valve.has(site) {
      surround(network, usable_valves(network, Set.of([site])), [site])
    } else {
      surround(network, every_valve, [site])
    }
  }

  Grouping { alone }
}

pub fn Grouping.isolation_of(self, job: Job) -> read Isolation {
  @alone.get(job.tag) else panic("the job is from the plan that this was made for")
}

// How many closures it would take to do these jobs one at a time.
pub fn Grouping.closures_apart(self, jobs: [Job]) -> Int {
  jobs.sum(job => @isolation_of(job).valves.size)
}

// How many of the job's own valves `other` closes too.
pub fn Grouping.shared_valves(self, job: Job, other: Isolation) -> Size {
  @isolation_of(job).valves.count(id => other.valves.has(id))
}

spec fn Grouping.is_companion(self, network: Network, job: Job, other: Isolation) -> Bool {
  other.is_complete()
    and not job.is_finished
    and @alone.get(job.tag) is some(own)
    and own.is_complete()
    and ((network.find(job.tag) is some(site) and other.surrounds(network, site))
      or any id in own.valves { other.valves.has(id) })
}

// The positions of the unplanned jobs that are inside this isolation or share a valve with it. Work
// that can't be isolated has no companions and isn't one, since it would hold up the whole package.
pub fn Grouping.companions(self, network: Network, plan: Plan, other: Isolation) -> List<Size> {
  claim every at: Size {
    result.has(at)
      == (at < plan.unplanned.size and @is_companion(network, plan.unplanned[at], other))
  }

  if not other.is_complete() { return [] }
  inside = other.inside(network)
  var found = List<Size>()
  for at, job in plan.unplanned {
    invariant every done: Size {
      found.has(done) == (done < at and @is_companion(network, plan.unplanned[done], other))
    }

    is_ready = not job.is_finished and @isolation_of(job).is_complete()
    if is_ready and (inside.has(site_of(network, job)) or @shared_valves(job, other) > 0) {
      found.push(at)
    }
  }

  found
}
