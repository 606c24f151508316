import ./network_file
import ./plants {
  Sketch, SketchedPackage, is_running, plan_of, platform, sketched_plan, tags_of, under_way,
}
import ./schedule { draw_up, site_of }

fn warnings_in(network: Network, outline: Str, shift: Size) -> PumpWarnings {
  plan = plan_of(outline)
  check_shift(network, plan, draw_up(network, plan), shift)
}

// Each clash's duty pump, and the packages that are blamed.
fn clashes(
  outline: Str,
  shift: Size = 0,
  network: Network = platform(),
) -> List<(Text, List<Size>)> {
  warnings_in(network, outline, shift).clashes
    .map(clash => (network.items[clash.pair.duty].tag, clash.packages))
}

test "packages that each stop one pump of a pair are flagged, and a bystander isn't" {
  expect clashes("0 P-120A; 0 K-210; 0 P-120B") == [("P-120A", [0, 2])]
}

test "one pump from each pair is fine, and so are both in different shifts" {
  expect clashes("0 P-120A; 0 P-310B").is_empty()
  expect clashes("0 P-120A; 1 P-120B", each(0, 1)).is_empty()
}

test "a pump that only loses its way out counts as stopped" {
  expect clashes("0 E-120A; 0 F-120B") == [("P-120A", [0, 1])]
}

test "one package can stop several pairs" {
  expect clashes("0 V-100") == [("P-120A", [0]), ("P-310A", [0])]
}

test "a package is flagged even if a nearer one stops the same pump" {
  expect clashes("0 P-120A; 0 E-120A; 0 P-120B") == [("P-120A", [0, 1, 2])]
}

test "a package that runs on into the next shift is flagged there" {
  expect clashes("0-1 P-120A; 1 P-120B", 1) == [("P-120A", [0, 1])]
}

test "a closure that's carried through a shift is put down to the package it's kept for" {
  expect clashes("0 P-120A; 1 P-120B; 2 F-120A", 1) == [("P-120A", [1, 2])]
}

// Either of two filters can supply both pumps.
fn two_filters() -> Network {
  network_file.parse("""
    source IN
    drain OUT
    equipment F1
    equipment F2
    valve V1
    valve V2
    valve V3
    valve V4
    junction J
    pump A
    pump B
    flow IN > V1 > F1 > V2 > J > A > OUT
    flow IN > V3 > F2 > V4 > J > B > OUT
    standby B for A
    """)
}

test "packages are flagged that stop no pump alone" {
  expect clashes("0 F1", 0, two_filters()).is_empty()
  expect clashes("0 F1; 0 F2", 0, two_filters()) == [("A", [0, 1])]
}

// The packages and the valves that are blamed for each clash.
fn blamed(plan: Plan, shift: Size, network: Network = platform()) -> List<(List<Size>, Text)> {
  check_shift(network, plan, draw_up(network, plan), shift).clashes
    .map(clash => (clash.packages, tags_of(network, clash.valves)))
}

test "a valve on record that no package needs is blamed as a package would be" {
  expect blamed(under_way("0 P-120B", 0, "HV-123A HV-210 HV-121A"), 0) == [([0], "HV-121A HV-123A")]
  expect blamed(under_way("0 F1", 0, "V4"), 0, two_filters()) == [([0], "V4")]
}

test "a valve on record that a package needs is put down to the package" {
  expect blamed(under_way("0 P-120B; 1 E-120A", 0, "HV-121A HV-122A"), 0) == [([0, 1], "HV-121A")]
}

test "a past shift has no flag, and a later one takes the valves on record to be reopened" {
  expect blamed(under_way("0-1 P-120A; 0 P-120B*; 2 P-120B", 1, "HV-123A"), each(0, 1, 2))
    .is_empty()
}

test "a change from one pump to the other is pointed out" {
  expect warnings_in(platform(), "0 P-120A; 1 P-120B", 1).changeovers.size == 1
  expect warnings_in(platform(), "0 P-120A; 1 P-310B", 1).changeovers.is_empty()
}

// Each pair's earlier packages that have to be finished before this shift.
fn awaited(outline: Str, shift: Size) -> List<List<Size>> {
  warnings_in(platform(), outline, shift).overruns.map(overrun => overrun.to_finish)
}

test "a caution names the unfinished packages in the other pump's way, and no bystander" {
  expect awaited("0 P-120A; 0 K-210; 1 E-120A; 1 P-310A; 3 P-120B", 3) == [[0, 2]]
  expect awaited("0 XV-110; 2 P-120B", 2) == [[0]]
}

test "a caution isn't repeated in shifts that leave the pumps alone" {
  expect awaited("0 P-120A; 2 P-120B; 4 K-210", each(3, 4)).is_empty()
}

test "the flagged packages are enough to stop both pumps" (
  sketch: Sketch,
  packages: List<SketchedPackage>,
) {
  network = sketch.network()
  plan = sketched_plan(packages)
  schedule = draw_up(network, plan)

  // The reader refuses a network whose pumps can't run to begin with.
  if not is_running(network, 2, []) or not is_running(network, 3, []) { return }
  for shift, steps in schedule.shifts {
    sites = plan.packages
      .filter(package => package.is_in(shift))
      .flat_map(package => package.jobs.map(job => site_of(network, job)))
    blocked = steps.closed.keys() + sites
    flagged = check_shift(network, plan, schedule, shift).clashes
    expect flagged.is_empty()
      == (is_running(network, 2, blocked) or is_running(network, 3, blocked))
    for clash in flagged {
      theirs = clash.packages.flat_map(
        at => schedule.isolations[at].valves + schedule.isolations[at].sites
      )
      by_them = blocked.filter(id => theirs.has(id))
      expect not is_running(network, 2, by_them) and not is_running(network, 3, by_them)
    }
  }
}
