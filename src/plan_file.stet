// Loads and saves the plan, as JSON.
import io
import json
import ./network { Network }
import ./plan { Plan }

pub data UnknownTag { tag: Text }

UnknownTag is Shown {
  fn text(self) -> LogLine { "a job is on {@tag}, which isn't in the network" }
}

pub data NoCurrentShift {}

NoCurrentShift is Shown {
  fn text(self) -> LogLine {
    "the current shift has to be among the plan's, which are counted from 0"
  }
}

pub data NotAValve { tag: Text }

NotAValve is Shown {
  fn text(self) -> LogLine {
    "the record of closed valves has {@tag}, which isn't a valve in the network"
  }
}

pub data LeftUnfinished { tag: Text, is_handed_back: Bool }

LeftUnfinished is Shown {
  fn text(self) -> LogLine {
    if @is_handed_back {
      return "a job on {@tag} is unfinished, but its package has been handed back"
    }

    "a job on {@tag} is unfinished, but its package's shifts are past"
  }
}

pub data BadHandBack {}

BadHandBack is Shown {
  fn text(self) -> LogLine {
    "a package can only be handed back in its last shift, once that has started"
  }
}

pub data ChangedElsewhere {}

ChangedElsewhere is Shown {
  fn text(self) -> LogLine { "someone else has changed the plan's file" }
}

pub type PlanFile {
  // This is an empty plan if the file is missing.
  pub readonly saved: Frozen<Plan>,
  // What the file may hold if nobody else has changed it. There can be several, since a save that
  // failed may still have been written.
  expected: List<Frozen<List<u8>?>>,
  is_in_doubt: Bool = false,
}

pub fn load(path: Path, network: Network) -> PlanFile {
  claim if succeeds {
    result.saved.value.is_in_order() and result.saved.value.leaves_no_work_behind()
  }

  contents = io.read(path) catch io.Error { reason: :missing, .. } {
    return PlanFile { saved: Frozen.of(Plan.new()), expected: [Frozen.of(none)] }
  }

  var plan = json.decode_saved<Plan>(contents)
  for job in plan.planned_jobs() + plan.unplanned {
    if network.find(job.tag) is none { fail UnknownTag { tag: job.tag } }
  }

  plan.sort_packages()
  check_progress(network, plan)
  PlanFile { saved: Frozen.of(plan), expected: [Frozen.of(some(contents))] }
}

fn check_progress(network: Network, plan: Plan) {
  if plan.next_shift() > plan.shifts.size { fail NoCurrentShift {} }
  for tag in plan.record() {
    if not (network.find(tag) is some(id) and network.is_valve(id)) { fail NotAValve { tag } }
  }

  for at, package in plan.packages {
    if package.handed_back_in is some(shift)
        and (shift != package.last_shift or shift >= plan.next_shift()) {
      fail BadHandBack {}
    }

    if plan.is_done(at) and package.jobs.first_where(job => not job.is_finished) is some(job) {
      fail LeftUnfinished { tag: job.tag, is_handed_back: package.handed_back_in is not none }
    }
  }
}

pub fn PlanFile.was_missing(self) -> Bool { @expected.any(contents => contents.value is none) }

pub fn PlanFile.holds(self, plan: Plan) -> Bool { not @is_in_doubt and @saved.value == plan }

// Fails if someone else has changed the file since it was loaded or saved.
pub fn PlanFile.check(self, path: Path) {
  found: List<u8>? = io.read(path) catch io.Error { reason: :missing, .. } { none }
  if not @expected.any(ours => ours.value == found) { fail ChangedElsewhere {} }
}

pub fn encode(plan: Plan) -> Text { json.pretty(json.encode(plan)) + "\n" }

pub fn PlanFile.save(edit self, path: Path, plan: Frozen<Plan>) {
  // An update holds a lock, so another planner can't save between the check and the write.
  claim never uses files except [io.update]

  if @holds(plan.value) { return }
  contents = encode(plan.value).into_bytes()
  written: Frozen<List<u8>?> = Frozen.of(some(contents))
  @is_in_doubt = true
  io.update(path, wait: 1s, found => {
    is_ours = @expected.any(ours => ours.value == found)
    if not is_ours and written.value != found { fail ChangedElsewhere {} }

    // A version that's refused was never written, so if it turns up later, it's someone else's.
    @expected.push_unique(written)
    contents
  })

  self = PlanFile { saved: plan, expected: [written] }
}
