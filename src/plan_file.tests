import system { FakeDisk }
import ./plants { plan_of, platform }

with Fs, Disk, FileInfo, FileControl = FakeDisk.new()

fn loaded() -> Plan { load("plan.json", platform()).saved.value }

test "a plan reads back as it was saved" {
  var plan = plan_of("0-2 P-120A* F-120A; 1 K-210; 1 V-100"), file = load("plan.json", platform())
  plan.label_shift(1, "Søndag \"natt\"")
  plan.dissolve_package(2)
  file.save("plan.json", Frozen.of(plan))
  expect loaded() == plan and file.holds(plan)
}

test "packages that were written out of order are sorted" {
  io.save(
    "plan.json",
    """
      \{"shifts": ["", ""], "packages": [
        \{"name": "B", "first_shift": 1, "last_shift": 1},
        \{"name": "A", "first_shift": 0, "last_shift": 1}]}
      """,
  )
  expect loaded().packages.map(package => package.name) == ["A", "B"]
}

test "when the disk fails, the file is always whole, and a later save mends it" {
  versions = ["0 V-100", "0 V-200", "0 V-300"].map(outline => plan_of(outline))
  var file = load("plan.json", platform())
  file.save("plan.json", Frozen.of(versions[0]))
  simulate(
    () => for plan in versions[1..] {
      file.save("plan.json", Frozen.of(plan)) catch _ {}
    }
  )
  expect versions.has(loaded())

  // This is an undo, back to the last version that's known to have been saved.
  file.save("plan.json", Frozen.of(versions[0]))
  expect loaded() == versions[0]
}
