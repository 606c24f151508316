import random
import ./plants {
  Sketch, SketchedPackage, ids_of, is_pressurized, plan_of, platform, sketched_plan, tags_of,
  under_way,
}

// For each shift: "close | carry | hold | reopen".
fn lists(outline: Str) -> List<Text> { lists_of(plan_of(outline)) }

fn lists_of(plan: Plan) -> List<Text> {
  network = platform()
  draw_up(network, plan).shifts.map(steps => {
    columns = [steps.to_close, steps.to_carry, steps.to_hold, steps.to_reopen]
    columns.map(ids => tags_of(network, ids)).join("|")
  })
}

test "an empty plan closes nothing" { expect lists("") == ["|||"] and lists("0") == ["|||"] }

test "valves are held until every job in the package is finished" {
  expect lists("0 P-120A* F-120A") == ["HV-121A HV-122A||HV-121A HV-122A|"]
  expect lists("0 P-120A* F-120A*") == ["HV-121A HV-122A|||HV-121A HV-122A"]
}

test "a closure that the next shift needs is carried over" {
  expect lists("0 P-120A*; 1 E-120A*")
    == ["HV-121A HV-122A|HV-122A||HV-121A", "HV-123A|||HV-122A HV-123A"]
}

test "a closure is carried through a shift that doesn't need it" {
  expect lists("0 P-120A*; 2 E-120A")
    == ["HV-121A HV-122A|HV-122A||HV-121A", "|HV-122A||", "HV-123A||HV-122A HV-123A|"]
}

test "a shared valve waits for a job that has overrun from an earlier shift" {
  expect lists("0 P-120A; 1 E-120A*")
    == ["HV-121A HV-122A|HV-122A|HV-121A|", "HV-123A||HV-122A|HV-123A"]
}

test "a package does without a valve that another is working on" {
  network = platform()
  isolation = draw_up(network, plan_of("0-1 P-120A; 1 HV-122A")).isolations[0]
  expect tags_of(network, isolation.valves) == "HV-121A HV-123A"
  expect tags_of(network, isolation.passed_valves) == "HV-122A"
}

test "a valve that's been worked on is closed again" {
  expect lists("0 P-120A*; 1 HV-122A*; 2 P-120A*")[2] == "HV-122A|||HV-121A HV-122A"
}

test "work on an unfinished job's valve keeps the valves beyond it closed" {
  expect lists("0 P-120A; 1 HV-122A*")[1] == "HV-123A||HV-121A HV-123A|"
}

test "the current shift has to close only what isn't on record, and past shifts have no lists" {
  expect lists_of(under_way("0-1 P-120A", 1, "HV-121A")) == ["|||", "HV-122A||HV-121A HV-122A|"]
}

test "a done package keeps no valve closed" {
  expect lists_of(under_way("0 P-120A*; 2 F-120A*", 1))
    == ["|||", "|||", "HV-121A HV-122A|||HV-121A HV-122A"]
}

test "a valve on record is carried over to a package that needs it, or else reopened" {
  expect lists_of(under_way("2 E-120A*", 0, "HV-121A HV-122A"))
    == ["|HV-122A||HV-121A", "|HV-122A||", "HV-123A|||HV-122A HV-123A"]
}

test "no valve on record is reopened while there are others to close" {
  expect lists_of(under_way("0 K-210*", 0, "HV-121A HV-210")) == ["XV-220||HV-121A HV-210|XV-220"]
}

test "a valve on record that's being worked on is in no list, until a package needs it again" {
  expect lists_of(under_way("0 HV-122A*; 2 P-120A*", 0, "HV-121A HV-122A HV-123A"))
    == ["|HV-121A||HV-123A", "|HV-121A||", "HV-122A|||HV-121A HV-122A"]
}

test "a package in progress keeps its valves once the work on one of them is done" {
  expect lists_of(under_way("0-1 P-120A; 0 HV-122A*", 1, "HV-121A HV-123A"))[1]
    == "||HV-121A HV-123A|"
}

// The crew does only what the lists say, and leaves open each valve that it works on. Work that
// isn't finished goes on for ever.
test "pressure never reaches work in progress" (sketch: Sketch, packages: List<SketchedPackage>) {
  network = sketch.network()
  plan = sketched_plan(packages)
  schedule = draw_up(network, plan)
  var closed = List<Id>()
  for shift, steps in schedule.shifts {
    // The crew stops at a package that isn't isolated.
    if any_is_open_to_pressure(plan, schedule, shift) { return }
    sites = sites_where(network, plan, package => package.is_in(shift))
    closed = (closed + steps.to_close).filter(id => not sites.has(id))
    expect not sites.any(site => is_pressurized(network, site, closed))

    closed.retain(id => not steps.to_reopen.has(id))
    ongoing = sites_where(network, plan, package => {
      package.first_shift <= shift and (package.last_shift > shift or package.has_unfinished_job())
    })

    expect not ongoing.any(site => is_pressurized(network, site, closed))
  }
}

test "when all is finished, every valve is reopened" (
  sketch: Sketch,
  packages: List<SketchedPackage>,
) {
  network = sketch.network()
  plan = sketched_plan(packages.map(package => SketchedPackage { ..package, is_finished: true }))
  var closed = Set<Id>()
  for steps in draw_up(network, plan).shifts {
    closed.remove_all(steps.worked_on)
    for id in steps.to_close { expect closed.add(id) }
    expect closed == steps.closed
    for id in steps.to_reopen { expect closed.swap_remove(id) }
  }

  expect closed.is_empty()
}

// The work is on and around one pump, so that packages often work on each other's valves.
test "a shutdown that goes to plan has the lists of its first draft" (seed: u64) {
  var rng = random.new(seed), parts = List<Text>()
  network = platform()
  train = ids_of(network, "HV-121A P-120A HV-122A E-120A HV-123A")
  for _ in 0..5 {
    first_shift = rng.below(7)
    tag = network.items[train[rng.below(train.size)]].tag
    parts.push("{first_shift}-{first_shift + rng.below(2)} {tag}*")
  }

  var plan = plan_of(parts.join(";")), opened = List<Id>()
  drafted = lists_of(plan)
  for shift in 0..plan.shifts.size {
    plan.start_next_shift(opened.map(id => network.items[id].tag))
    expect lists_of(plan)[shift + 1..] == drafted[shift + 1..]
    expect lists_of(plan)[shift].cut('|').0 == drafted[shift].cut('|').0

    plan.put_on_record(
      draw_up(network, plan).shifts[shift].to_close.map(id => network.items[id].tag)
    )
    steps = draw_up(network, plan).shifts[shift]
    expect lists_of(plan)[shift].cut('|').1 == drafted[shift].cut('|').1
    opened = steps.to_reopen + steps.worked_on.keys()
  }
}

fn any_is_open_to_pressure(plan: Plan, schedule: Schedule, shift: Int) -> Bool {
  for at, package in plan.packages {
    if package.is_in(shift) and not schedule.isolations[at].is_complete() { return true }
  }

  false
}

fn sites_where(network: Network, plan: Plan, is_wanted: fn(Package) -> Bool) -> List<Id> {
  plan.packages.filter(is_wanted)
    .flat_map(package => package.jobs.map(job => site_of(network, job)))
}
