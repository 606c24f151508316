import random
import ./draft
import ./plan { Job }
import ./plants { analysis_of, plan_of, platform, under_way }
import ./random_plants { random_plan, random_plant }

fn words_of(page: Page, first_line: Size) -> Text {
  page.lines[first_line..]
    .flat_map(line => "{line.lead} {line.text}".words().map(word => copy word))
    .join(" ")
}

// The tests in crew/ check the draft, so this carries those checks over to the screen.
test "the details of a shift, a package or its job are what the draft says of it" (seed: u64) {
  var rng = random.new(seed)
  network = random_plant(edit rng)
  plan = random_plan(network, edit rng)
  analysis = analysis_of(plan, network)
  whole = words_of(draft.write(analysis), 0)
  for at, package in plan.packages {
    expect whole.contains(words_of(describe(analysis, :package(at)), 0))
    for job in 0..package.jobs.size {
      expect words_of(describe(analysis, :job(Slot { package: at, at: job })), 2)
        == words_of(describe(analysis, :package(at)), 1)
    }
  }

  // The draft has the shift's packages between its start and its end.
  for shift in 0..plan.shifts.size {
    (_, some(rest)) = whole.cut_text("== Shift {shift + 1} == ") else panic("a shift is missing")
    in_draft = rest.cut_text(" == ").0.cut_text(" Reviewed by").0
    shown = words_of(describe(analysis, :shift(shift)), 1)
    expect in_draft.starts_with(shown.cut_text(" At the end").0)
    expect in_draft.cut_text("At the end").1 == shown.cut_text("At the end").1
  }
}

test "an unplanned job says so if it couldn't be isolated" {
  (tag, start) = each(("P-120A", "Unplanned. By itself"), ("CH-100", "NOT ISOLATED."))
  var plan = plan_of("0 {tag}")
  plan.dissolve_package(0)
  analysis = analysis_of(plan)
  expect words_of(describe(analysis, :job(Slot { package: none, at: 0 })), 1).starts_with(start)
}

test "an unplanned job lists one that's inside its valves, though the two share none" {
  network = platform("valve HV-400\nequipment TANK\nflow V-200 > HV-400 > TANK")
  var plan = plan_of("0 HV-400 TANK")
  plan.dissolve_package(0)
  analysis = analysis_of(plan, network)
  expect words_of(describe(analysis, :job(Slot { package: none, at: 0 })), 1)
    .ends_with("Unplanned jobs that are inside or share a valve [ ] TANK Overhaul")
}

test "what's done has no valves, flags or suggestions" {
  var plan = under_way("0 V-100*; 0-1 XV-220", 1)
  plan.insert_job(Slot { package: none, at: 0 }, Job { tag: "V-100", title: "Paint" })
  analysis = analysis_of(plan)
  expect words_of(describe(analysis, :shift(0)), 1) == "This shift is done."
  expect words_of(describe(analysis, :package(0)), 1)
    == "This package is done. Jobs [x] V-100 Overhaul"
}

test "a package in progress says whether its valves are on record, and when it was to end" {
  analysis = analysis_of(under_way("0 K-210", 2, "HV-210 XV-220"))
  expect words_of(describe(analysis, :package(0)), 1).starts_with(
    "Isolated. The valves below are on record as closed. LATE. It was to end in shift 1."
  )
}
