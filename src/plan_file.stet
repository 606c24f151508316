// Loads the plan from its JSON file.
import io
import json
import ./network { Network }
import ./plan { Plan }

pub data UnknownTag { tag: Text }

UnknownTag is Shown {
  fn text(self) -> LogLine { "a job is on {@tag}, which isn't in the network" }
}

// Returns none if there's no such file.
pub fn load(path: Path, network: Network) -> Plan? {
  contents = io.read(path) catch io.Error { reason: :missing, .. } { return none }
  var plan = json.decode_saved<Plan>(contents)
  for job in plan.planned_jobs() + plan.unplanned {
    if network.find(job.tag) is none { fail UnknownTag { tag: job.tag } }
  }

  plan.sort_packages()
  plan
}
