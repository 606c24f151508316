import system { FakeDisk }
import ./plants { Few, plan_of, platform, under_way }

with Fs, Disk, FileInfo, FileControl = FakeDisk.new()

fn loaded() -> Plan { load("plan.json", platform()).saved.value }

test "a plan reads back as it was saved" {
  var plan = plan_of("0-2 P-120A* F-120A; 1 K-210; 1 V-100"), file = load("plan.json", platform())
  plan.label_shift(1, "Søndag \"natt\"")
  plan.dissolve_package(2)
  file.save("plan.json", Frozen.of(plan))
  expect loaded() == plan and file.holds(plan)
}

test "the current shift, the record and what's late read back as they were saved" {
  var file = load("plan.json", platform())
  plan = under_way("0 P-120A; 0 K-210*", 1, "HV-121A HV-122A")
  file.save("plan.json", Frozen.of(plan))
  expect loaded() == plan and loaded().packages[0].is_late()
}

test "a plan that hasn't been started is written as it always was, and opens as not started" {
  text = `{"shifts":[""],"packages":[{"name":"","first_shift":0,"last_shift":0,"jobs":[]}],"unplanned":[]}`
  expect json.encode(plan_of("0")) == text
  io.save("plan.json", text)
  expect loaded().now is none
}

test "a plan under way is written with no trace of hand-backs until it has one, which reads back" {
  var plan = under_way("0", 0, "HV-121A"), file = load("plan.json", platform())
  expect json.encode(plan)
    == `{"shifts":[""],"packages":[{"name":"","first_shift":0,"last_shift":0,"jobs":[]}],"unplanned":[],"now":{"shift":0,"record":["HV-121A"]}}`

  plan.hand_back(0)
  file.save("plan.json", Frozen.of(plan))
  expect loaded() == plan and loaded().is_done(0)
}

test "packages that were written out of order are sorted" {
  io.save(
    "plan.json",
    """
      \{"shifts": ["", ""], "packages": [
        \{"name": "B", "first_shift": 1, "last_shift": 1},
        \{"name": "A", "first_shift": 0, "last_shift": 1}]}
      """,
  )
  expect loaded().packages.map(package => package.name) == ["A", "B"]
}

test "when the disk fails, the file is always whole, and a later save mends it" {
  versions = ["0 V-100", "0 V-200", "0 V-300"].map(outline => plan_of(outline))
  var file = load("plan.json", platform())
  file.save("plan.json", Frozen.of(versions[0]))
  simulate(
    () => for plan in versions[1..] {
      file.save("plan.json", Frozen.of(plan)) catch _ {}
    }
  )
  expect versions.has(loaded())

  // This is an undo, back to the last version that's known to have been saved.
  file.save("plan.json", Frozen.of(versions[0]))
  expect loaded() == versions[0]
}

test "a version that was refused isn't taken for our own when someone else saves the same" {
  var ours = load("plan.json", platform()), theirs = load("plan.json", platform())
  theirs.save("plan.json", Frozen.of(plan_of("2")))
  expect ours.save("plan.json", Frozen.of(plan_of("1"))) fails ChangedElsewhere {}

  theirs.save("plan.json", Frozen.of(plan_of("1")))
  expect ours.save("plan.json", Frozen.of(Plan.new())) fails ChangedElsewhere {}
  expect loaded() == plan_of("1")
}

// Three planners each save one of three plans, or start the program again.
type Turn = saves(planner: Few, version: Few) | restarts(planner: Few)

test "a save only replaces what that planner last loaded or saved" (turns: List<Turn>) {
  network = platform()
  var files = List.filled(3, load("plan.json", network))
  var on_disk: Plan? = none, last_seen = List.filled(3, on_disk)
  for turn in turns {
    match turn {
      :restarts(planner) => {
        files[planner] = load("plan.json", network)
        last_seen[planner] = on_disk
      }
      :saves(planner, version) => {
        plan = plan_of("{version} V-100")
        if files[planner].holds(plan) { continue }
        if on_disk == last_seen[planner] or on_disk == plan {
          files[planner].save("plan.json", Frozen.of(plan))
          (on_disk, last_seen[planner]) = (plan, plan)
        } else {
          expect files[planner].save("plan.json", Frozen.of(plan)) fails ChangedElsewhere {}
        }
      }
    }

    expect load("plan.json", network).saved.value == (on_disk else Plan.new())
  }
}
