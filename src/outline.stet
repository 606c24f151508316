// The plan as rows: each shift, the packages that are shown in it and their jobs, then unplanned
// jobs.
import ./plan { Plan, Slot }

pub type Row = shift(Size) | package(Size) | job(Slot) | unplanned

// The package that this row is, or is in.
pub fn Row.owner(self) -> Size? {
  match self {
    :package(at) => at
    :job(slot) => slot.package
    :shift(_) | :unplanned => none
  }
}

pub fn rows(plan: Plan) -> List<Row> {
  var found = List<Row>()
  for shift in 0..plan.shifts.size {
    found.push(:shift(shift))
    for package in 0..plan.packages.size {
      if plan.shown_in(package) != shift { continue }
      found.push(:package(package))
      for at in 0..plan.packages[package].jobs.size { found.push(:job(Slot { package, at })) }
    }
  }

  found.push(:unplanned)
  for at in 0..plan.unplanned.size { found.push(:job(Slot { package: none, at })) }
  found
}
