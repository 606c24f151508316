// The check that every edit and handover has to pass, once its result has been worked out.
import ./analysis { Analysis }
import ./refusal { Refusal }

// Fails if a change would start a package that's open to pressure, or open one that's in progress.
// One that the network has opened already is let be, or no key would work. `position_before` says
// where a package in progress was before the change.
pub fn check_isolation(before: Analysis, after: Analysis, position_before: fn(Size) -> Size) {
  claim succeeds == every at in 0..after.plan.packages.size {
    if after.is_open_to_pressure_now(at) { before.is_open_to_pressure_now(position_before(at)) }
  }

  were_open = before.packages_open_to_pressure_now()
  opened = after.packages_open_to_pressure_now()
    .map(at => position_before(at))
    .filter(at => not were_open.has(at))
  if not opened.is_empty() { fail Refusal.would_open_to_pressure(opened.sorted()) }
}
