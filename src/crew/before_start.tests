// Checks the drafts of random plans that haven't started against the model.
import ../network { Id, Network }
import ../plan { Package, Slot }
import ../plants { ids_of, is_pressurized, is_running }
import ./checks { blocked_in, expect_end_lists, expect_outage, stopped_in }
import ./model { is_unfinished }
import ./reader { Shutdown, below, flags_in, random_shutdown, says, shutdown_of }

// The crew does only what the lists say. It doesn't start a package that isn't called isolated, and
// one that isn't finished goes on for ever. It leaves open each valve that it works on.
test "pressure never reaches a crew that follows the draft" (seed: u64) {
  shutdown = random_shutdown(seed)
  var closed = List<Id>(), in_progress = List<Package>()
  for shift in 0..shutdown.plan.shifts.size {
    text = shutdown.shift_text(shift)
    expect shutdown.listed(text, "Carried over").all(id => closed.has(id))
    closed += shutdown.listed(text, "Close at the start")
    for at, package in shutdown.plan.packages {
      if package.first_shift == shift and shutdown.is_called_isolated(at) {
        in_progress.push(package)
      }
    }

    for package in in_progress.filter(package => package.last_shift >= shift) {
      closed.retain(id => not shutdown.model().sites_of(package).has(id))
    }

    expect shutdown.model().is_safe(in_progress, closed)

    in_progress.retain(package => package.last_shift > shift or is_unfinished(package))
    closed.retain(id => not shutdown.listed(text, "At the end, reopen").has(id))
    expect shutdown.model().is_safe(in_progress, closed)
  }
}

test "each package is described with its jobs, and valves that isolate it if any can" (seed: u64) {
  shutdown = random_shutdown(seed)
  for at, package in shutdown.plan.packages {
    text = shutdown.package_text(at)
    expect below(text, "Jobs") == package.jobs.map(job => {
      "[{if job.is_finished { "x" } else { " " }}] {job.tag.pad_end(8)} {job.title}"
    })

    is_open_to_pressure = shutdown.model().is_open_to_pressure(package)
    expect says(text, "NOT ISOLATED") == is_open_to_pressure
    expect shutdown.is_called_isolated(at) == (package.jobs.size > 0 and not is_open_to_pressure)

    valves = shutdown.valves_of(at)
    expect shutdown.model()
        .sites_of(package)
        .any(site => is_pressurized(shutdown.plant, site, valves))
      == is_open_to_pressure
    for shift in 0..shutdown.plan.shifts.size {
      is_in = package.first_shift <= shift <= package.last_shift
      if is_in { expect valves.all(id => shutdown.closed_in(shift).has(id)) }
      expect says(shutdown.shift_text(shift), "WP{at + 1} NOT ISOLATED")
        == (is_in and is_open_to_pressure)
    }
  }
}

test "each closed valve is in one list at the end of its shift, and waits for its jobs" (
  seed: u64,
) {
  shutdown = random_shutdown(seed)
  for shift in 0..shutdown.plan.shifts.size {
    expect_end_lists(shutdown, shift)
    if shutdown.plan.planned_jobs().all(job => job.is_finished) {
      expect not says(shutdown.shift_text(shift), "At the end, keep closed")
    }
  }
}

test "the top of the draft has every problem, and the all-clear only if there are none" (
  seed: u64,
) {
  shutdown = random_shutdown(seed)
  top = below(shutdown.draft, "Needs attention")
  var flags = List<Text>()
  for shift in 0..shutdown.plan.shifts.size {
    due = stopped_in(shutdown, [shift])
      .map(pair => "BOTH PUMPS STOPPED in shift {shift + 1}: {pair}")
    expect flags_in(shutdown.shift_text(shift)) == due
    flags += due
  }

  expect flags_in(top) == flags
  open_to_pressure =
    shutdown.plan.packages.map(package => shutdown.model().is_open_to_pressure(package))
  for at, is_open_to_pressure in open_to_pressure {
    expect says(top, "WP{at + 1} NOT ISOLATED") == is_open_to_pressure
  }

  expect says(shutdown.draft, "No package is open")
    == (flags.is_empty() and not open_to_pressure.has(true))
}

test "a flag names each package that stops one of its pumps, and is repeated on them" (seed: u64) {
  shutdown = random_shutdown(seed)
  for shift in 0..shutdown.plan.shifts.size {
    for flag in shutdown.shift_text(shift).filter(line => line.starts_with("BOTH PUMPS")) {
      [.., duty, "and", "its", "standby", standby] =
        flag.cut(',').0.words().list() else panic("no pumps in {flag}")
      pumps = ids_of(shutdown.plant, "{duty} {standby}")
      for at, package in shutdown.plan.packages {
        is_named = flag.contains("WP{at + 1}")
        expect shutdown.package_text(at).has(flag) == is_named
        if package.last_shift < shift { expect not is_named }

        blocked = shutdown.valves_of(at) + shutdown.model().sites_of(package)
        stops_one = pumps.any(pump => not is_running(shutdown.plant, pump, blocked))
        if stops_one and package.first_shift <= shift <= package.last_shift { expect is_named }
      }
    }
  }
}

test "there's a caution wherever an overrun would stop both pumps, or open a job's valve" (
  seed: u64,
) {
  shutdown = random_shutdown(seed)
  for shift in 1..shutdown.plan.shifts.size {
    text = shutdown.shift_text(shift)
    flagged = stopped_in(shutdown, [shift - 1]) + stopped_in(shutdown, [shift])
    due = stopped_in(shutdown, [shift - 1, shift]).filter(pair => not flagged.has(pair))
    expect text.filter(line => line.starts_with("Finish shift")).sorted()
      == due.map(pair => "Finish shift {shift} and reopen its valves first, or {pair} both stop.")

    for at, package in shutdown.plan.packages {
      if package.last_shift >= shift or not is_unfinished(package) { continue }
      for valve in shutdown.valves_of(at).filter(id => shutdown.model().sites_in(shift).has(id)) {
        warning = "before working on {shutdown.plant.items[valve].tag},"
        expect text.any(line => line.contains(warning) and line.contains("WP{at + 1}"))
      }
    }
  }
}

test "a valve whose job isn't finished is never closed without a caution" (seed: u64) {
  shutdown = random_shutdown(seed)
  for shift in 0..shutdown.plan.shifts.size {
    var due = Set<Text>()
    for at, package in shutdown.plan.packages {
      for job in package.jobs {
        is_closed = shutdown.closed_in(shift).has(ids_of(shutdown.plant, job.tag)[0])
        if is_closed and package.first_shift <= shift and not job.is_finished {
          due.add("WP{at + 1}'s work on {job.tag} before relying on it")
        }
      }
    }

    expect shutdown.cautions(shift).filter(caution => caution.contains("relying")).sorted()
      == due.keys().sorted()
  }
}

// The draft as it would be once the crew had finished all that these cautions name.
fn Shutdown.after_heeding(self, cautions: [Text], shift: Int) -> Shutdown {
  var plan = @plan
  for at, package in @plan.packages {
    is_named = cautions.any(caution => {
      caution.contains("WP{at + 1}")
        or (caution.starts_with("shift {shift} ") and package.last_shift == shift - 1)
    })

    if not is_named { continue }
    expect package.last_shift < shift
    for job in 0..package.jobs.size {
      plan.change_job(Slot { package: at, at: job }, (edit done) => done.is_finished = true)
    }
  }

  shutdown_of(@plant, plan, @plant)
}

// The crew does only what the lists say, so a valve that's kept closed stays closed.
test "no shift has a crew stop both pumps without a flag, or a caution that prevents it" (
  seed: u64,
) {
  shutdown = random_shutdown(seed)
  for shift in 0..shutdown.plan.shifts.size {
    blocked = blocked_in(shutdown, shift)
    left_closed = shutdown.left_closed(shift)
    for pair in shutdown.plant.pump_pairs {
      name = shutdown.model().name_of(pair)
      if shutdown.shift_text(shift).any(line => line.contains(": {name}, by")) { continue }

      cautions = shutdown.cautions(shift).filter(caution => caution.ends_with("{name} both stop"))
      is_stopped = shutdown.model().pumps_running(pair, left_closed + blocked) == 0
      is_down_to_earlier_shifts = shutdown.model().pumps_running(pair, left_closed) == 0
        and shutdown.model().pumps_running(pair, blocked) == 2
      if is_stopped and not is_down_to_earlier_shifts {
        heeded = shutdown.after_heeding(cautions, shift)
        expect shutdown.model().pumps_running(pair, heeded.left_closed(shift) + blocked) > 0
      } else {
        expect not cautions.any(caution => caution.starts_with("WP"))
      }
    }
  }
}

test "only equipment that pressure can't reach is listed as cut off" (seed: u64) {
  shutdown = random_shutdown(seed)
  for shift in 0..shutdown.plan.shifts.size {
    sites = shutdown.model().sites_in(shift)
    expect_outage(shutdown, shutdown.shift_text(shift), shutdown.closed_in(shift), sites)
  }

  for at, package in shutdown.plan.packages {
    expect_outage(
      shutdown,
      shutdown.package_text(at),
      shutdown.valves_of(at),
      shutdown.model().sites_of(package),
    )
  }
}

// The same plant, with every line written as flow.
fn with_only_flow(plant: Network) -> Network {
  var network = Network.new()
  for item in plant.items { _ = network.add(item) }
  for pipe in plant.pipes { network.connect(pipe.from, pipe.to, :flow) }
  network
}

test "writing a line as recycle or as flow makes no difference to any package's valves" (
  seed: u64,
) {
  shutdown = random_shutdown(seed)
  as_flow = shutdown_of(shutdown.plant, shutdown.plan, with_only_flow(shutdown.plant))
  for at in 0..shutdown.plan.packages.size {
    expect as_flow.valves_of(at) == shutdown.valves_of(at)
    expect as_flow.is_called_isolated(at) == shutdown.is_called_isolated(at)
  }
}

// The tests above would pass on drafts that had nothing in them.
test "random drafts have every kind of list and warning" {
  drafts = List.filled_by(100, seed => random_shutdown(u64(seed)).draft.join("\n"))
  for words in [
    "No package is open",
    "Isolated once",
    "NOT ISOLATED",
    "BOTH PUMPS",
    "Carried over",
    "keep closed",
    "At the end, reopen",
    "Cut off",
    "can't be used",
    "before working on",
    "Finish shift",
    "Earlier valves stay closed",
    "before relying",
  ] {
    expect drafts.count(text => text.contains(words)) >= 3
  }
}
