// Reads printed drafts as a crew would, and checks them against a slow model of the plant.
//
// The program gets the plant only as text, and the checks get its answers only as text.
import random { Rng }
import ./app { App }
import ./draft
import ./edits { Edit }
import ./network { Id, Network, PumpPair }
import ./network_file
import ./outline { Row }
import ./page { Page }
import ./plan { Job, Package, Plan, Slot }
import ./plants { analysis_of, ids_of, is_joined, is_pressurized, is_running, may_let_pressure_in }
import ./random_plants { random_plan, random_plant, text_of }

data Shutdown { plant: Network, plan: Plan, draft: List<Text> }

fn random_shutdown(seed: u64) -> Shutdown {
  var rng = random.new(seed)
  plant = random_plant(edit rng)
  plan = random_plan(plant, edit rng)
  shutdown_of(plant, plan, network_file.parse(text_of(plant, edit rng)))
}

fn shutdown_of(plant: Network, plan: Plan, as_read: Network) -> Shutdown {
  analysis = analysis_of(plan, as_read)
  Shutdown { plant, plan, draft: lines_of(draft.write(analysis)) }
}

fn lines_of(page: Page) -> List<Text> { page.printed().lines().map(line => copy line) }

// ## Reading the draft

// What's indented below each line that starts with this heading, moved to the margin.
fn below(lines: [Text], heading: Str) -> List<Text> {
  var found = List<Text>(), is_below = false
  for line in lines {
    if line.strip_prefix("  ") is some(inner) {
      if is_below { found.push(inner) }
    } else if not line.is_empty() {
      is_below = line.starts_with(heading)
    }
  }

  found
}

fn says(lines: [Text], start: Str) -> Bool { lines.any(line => line.starts_with(start)) }

fn Shutdown.shift_text(self, shift: Int) -> List<Text> { below(@draft, "== Shift {shift + 1} ") }

fn Shutdown.package_text(self, at: Int) -> List<Text> {
  below(@shift_text(max(@plan.packages[at].first_shift, @plan.now?.shift else 0)), "WP{at + 1} ")
}

// The items that are listed below a heading, sorted.
fn Shutdown.listed(self, lines: [Text], heading: Str) -> List<Id> {
  @as_listed(lines, heading).sorted()
}

fn Shutdown.as_listed(self, lines: [Text], heading: Str) -> List<Id> {
  ids_of(@plant, below(lines, heading).map(line => copy line.cut(' ').0).join(" "))
}

// The tags after a sentence's colon.
fn Shutdown.valves_named(self, sentence: Str) -> List<Id> {
  ids_of(@plant, (sentence.cut(':').1 else "").replace(",", ""))
}

fn Shutdown.valves_of(self, at: Int) -> List<Id> {
  @listed(@package_text(at), "Surrounding valves")
}

fn Shutdown.is_called_isolated(self, at: Int) -> Bool { says(@package_text(at), "Isolated") }

fn Shutdown.closed_in(self, shift: Int) -> List<Id> {
  text = @shift_text(shift)
  ["Carried over", "Close at the start", "Closed", "Close now"]
    .flat_map(heading => @listed(text, heading))
    .sorted()
}

// The valves that the shifts before this one said to keep closed.
fn Shutdown.left_closed(self, shift: Int) -> List<Id> {
  var valves = List<Id>()
  for past in 0..shift {
    valves += @listed(@shift_text(past), "At the end, keep closed")
  }

  valves
}

// What each of the shift's cautions says after "Finish", unwrapped.
fn Shutdown.cautions(self, shift: Int) -> List<Text> {
  @shift_text(shift).join(" ").split_text("Finish ").list()[1..].map(rest => copy rest.cut('.').0)
}

// ## The model

fn Shutdown.sites_of(self, package: Package) -> List<Id> {
  package.jobs.flat_map(job => ids_of(@plant, job.tag))
}

fn Shutdown.is_done(self, package: Package) -> Bool {
  package.handed_back_in is not none or package.last_shift < (@plan.now?.shift else 0)
}

// The work that's going on in a shift, or is to come in it.
fn Shutdown.sites_in(self, shift: Int) -> List<Id> {
  @plan.packages
    .filter(package => package.first_shift <= shift <= package.last_shift and not @is_done(package))
    .flat_map(package => @sites_of(package))
}

// This takes in work that's done.
fn Shutdown.sites_between(self, first_shift: Int, last_shift: Int) -> List<Id> {
  @plan.packages
    .filter(package => package.first_shift <= last_shift and package.last_shift >= first_shift)
    .flat_map(package => @sites_of(package))
}

// Whether pressure reaches the package even with every valve closed that nobody is working on.
fn Shutdown.is_open(self, package: Package) -> Bool {
  worked_on = @sites_between(package.first_shift, package.last_shift)
  valves = @plant.ids_where(kind => kind == :valve).filter(id => not worked_on.has(id))
  @sites_of(package).any(site => is_pressurized(@plant, site, valves))
}

fn is_unfinished(package: Package) -> Bool { package.jobs.any(job => not job.is_finished) }

// A valve that's being worked on doesn't hold, even if it was closed.
fn Shutdown.is_safe(self, in_progress: [Package], closed: [Id]) -> Bool {
  sites = in_progress.flat_map(package => @sites_of(package))
  holding = closed.filter(id => not sites.has(id))
  not sites.any(site => is_pressurized(@plant, site, holding))
}

// The names of the pairs that have no pump to run if all of these shifts are going on at once.
fn Shutdown.stopped_pairs(self, shifts: [Int]) -> List<Text> {
  blocked = shifts.flat_map(shift => @blocked_in(shift))
  @plant.pump_pairs
    .filter(pair => @pumps_running(pair, blocked) == 0)
    .map(pair => @name_of(pair))
    .sorted()
}

fn Shutdown.blocked_in(self, shift: Int) -> List<Id> { @closed_in(shift) + @sites_in(shift) }

fn Shutdown.pumps_running(self, pair: PumpPair, blocked: [Id]) -> Int {
  [pair.duty, pair.standby].count(pump => is_running(@plant, pump, blocked))
}

fn Shutdown.name_of(self, pair: PumpPair) -> Text {
  "{@plant.items[pair.duty].tag} and its standby {@plant.items[pair.standby].tag}"
}

// ## Tests

// The crew does only what the lists say. It doesn't start a package that isn't called isolated, and
// one that isn't finished goes on for ever. It leaves open each valve that it works on.
test "pressure never reaches a crew that follows the draft" (seed: u64) {
  shutdown = random_shutdown(seed)
  var closed = List<Id>(), in_progress = List<Package>()
  for shift in 0..shutdown.plan.shifts.size {
    text = shutdown.shift_text(shift)
    expect shutdown.listed(text, "Carried over").all(id => closed.has(id))
    closed += shutdown.listed(text, "Close at the start")
    for at, package in shutdown.plan.packages {
      if package.first_shift == shift and shutdown.is_called_isolated(at) {
        in_progress.push(package)
      }
    }

    for package in in_progress.filter(package => package.last_shift >= shift) {
      closed.retain(id => not shutdown.sites_of(package).has(id))
    }

    expect shutdown.is_safe(in_progress, closed)

    in_progress.retain(package => package.last_shift > shift or is_unfinished(package))
    closed.retain(id => not shutdown.listed(text, "At the end, reopen").has(id))
    expect shutdown.is_safe(in_progress, closed)
  }
}

test "each package is described with its jobs, and valves that isolate it if any can" (seed: u64) {
  shutdown = random_shutdown(seed)
  for at, package in shutdown.plan.packages {
    text = shutdown.package_text(at)
    expect below(text, "Jobs") == package.jobs.map(job => {
      "[{if job.is_finished { "x" } else { " " }}] {job.tag.pad_end(8)} {job.title}"
    })

    is_open = shutdown.is_open(package)
    expect says(text, "NOT ISOLATED") == is_open
    expect shutdown.is_called_isolated(at) == (package.jobs.size > 0 and not is_open)

    valves = shutdown.valves_of(at)
    expect shutdown.sites_of(package).any(site => is_pressurized(shutdown.plant, site, valves))
      == is_open
    for shift in 0..shutdown.plan.shifts.size {
      is_in = package.first_shift <= shift <= package.last_shift
      if is_in { expect valves.all(id => shutdown.closed_in(shift).has(id)) }
      expect says(shutdown.shift_text(shift), "WP{at + 1} NOT ISOLATED") == (is_in and is_open)
    }
  }
}

fn Shutdown.expect_end_lists(self, shift: Int) {
  text = @shift_text(shift)
  closed = @closed_in(shift)
  carried = @listed(text, "At the end, carry over")
  held = @listed(text, "At the end, keep closed")
  reopened = @listed(text, "At the end, reopen")
  expect (carried + held + reopened).sorted() == closed
  expect not closed.any(id => @sites_in(shift).has(id))

  var needed_later = List<Id>()
  for at, package in @plan.packages {
    valves = @valves_of(at)
    if package.last_shift > shift { needed_later += valves }
    if is_unfinished(package) { expect not valves.any(id => reopened.has(id)) }
  }

  expect carried == closed.filter(id => needed_later.has(id))
}

test "each closed valve is in one list at the end of its shift, and waits for its jobs" (
  seed: u64,
) {
  shutdown = random_shutdown(seed)
  for shift in 0..shutdown.plan.shifts.size {
    shutdown.expect_end_lists(shift)
    if shutdown.plan.planned_jobs().all(job => job.is_finished) {
      expect not says(shutdown.shift_text(shift), "At the end, keep closed")
    }
  }
}

fn flags_in(lines: [Text]) -> List<Text> {
  lines.filter(line => line.starts_with("BOTH PUMPS")).map(line => copy line.cut(',').0).sorted()
}

test "the top of the draft has every problem, and the all-clear only if there are none" (
  seed: u64,
) {
  shutdown = random_shutdown(seed)
  top = below(shutdown.draft, "Needs attention")
  var flags = List<Text>()
  for shift in 0..shutdown.plan.shifts.size {
    due = shutdown.stopped_pairs([shift])
      .map(pair => "BOTH PUMPS STOPPED in shift {shift + 1}: {pair}")
    expect flags_in(shutdown.shift_text(shift)) == due
    flags += due
  }

  expect flags_in(top) == flags
  open = shutdown.plan.packages.map(package => shutdown.is_open(package))
  for at, is_open in open { expect says(top, "WP{at + 1} NOT ISOLATED") == is_open }
  expect says(shutdown.draft, "No package is open") == (flags.is_empty() and not open.has(true))
}

test "a flag names each package that stops one of its pumps, and is repeated on them" (seed: u64) {
  shutdown = random_shutdown(seed)
  for shift in 0..shutdown.plan.shifts.size {
    for flag in shutdown.shift_text(shift).filter(line => line.starts_with("BOTH PUMPS")) {
      [.., duty, "and", "its", "standby", standby] =
        flag.cut(',').0.words().list() else panic("no pumps in {flag}")
      pumps = ids_of(shutdown.plant, "{duty} {standby}")
      for at, package in shutdown.plan.packages {
        is_named = flag.contains("WP{at + 1}")
        expect shutdown.package_text(at).has(flag) == is_named
        if package.last_shift < shift { expect not is_named }

        blocked = shutdown.valves_of(at) + shutdown.sites_of(package)
        stops_one = pumps.any(pump => not is_running(shutdown.plant, pump, blocked))
        if stops_one and package.first_shift <= shift <= package.last_shift { expect is_named }
      }
    }
  }
}

test "there's a caution wherever an overrun would stop both pumps, or open a job's valve" (
  seed: u64,
) {
  shutdown = random_shutdown(seed)
  for shift in 1..shutdown.plan.shifts.size {
    text = shutdown.shift_text(shift)
    flagged = shutdown.stopped_pairs([shift - 1]) + shutdown.stopped_pairs([shift])
    due = shutdown.stopped_pairs([shift - 1, shift]).filter(pair => not flagged.has(pair))
    expect text.filter(line => line.starts_with("Finish shift")).sorted()
      == due.map(pair => "Finish shift {shift} and reopen its valves first, or {pair} both stop.")

    for at, package in shutdown.plan.packages {
      if package.last_shift >= shift or not is_unfinished(package) { continue }
      for valve in shutdown.valves_of(at).filter(id => shutdown.sites_in(shift).has(id)) {
        warning = "before working on {shutdown.plant.items[valve].tag},"
        expect text.any(line => line.contains(warning) and line.contains("WP{at + 1}"))
      }
    }
  }
}

test "a valve whose job isn't finished is never closed without a caution" (seed: u64) {
  shutdown = random_shutdown(seed)
  for shift in 0..shutdown.plan.shifts.size {
    var due = Set<Text>()
    for at, package in shutdown.plan.packages {
      for job in package.jobs {
        is_closed = shutdown.closed_in(shift).has(ids_of(shutdown.plant, job.tag)[0])
        if is_closed and package.first_shift <= shift and not job.is_finished {
          due.add("WP{at + 1}'s work on {job.tag} before relying on it")
        }
      }
    }

    expect shutdown.cautions(shift).filter(caution => caution.contains("relying")).sorted()
      == due.keys().sorted()
  }
}

// The draft as it would be once the crew had finished all that these cautions name.
fn Shutdown.after_heeding(self, cautions: [Text], shift: Int) -> Shutdown {
  var plan = @plan
  for at, package in @plan.packages {
    is_named = cautions.any(caution => {
      caution.contains("WP{at + 1}")
        or (caution.starts_with("shift {shift} ") and package.last_shift == shift - 1)
    })

    if not is_named { continue }
    expect package.last_shift < shift
    for job in 0..package.jobs.size {
      plan.change_job(Slot { package: at, at: job }, (edit done) => done.is_finished = true)
    }
  }

  shutdown_of(@plant, plan, @plant)
}

// The crew does only what the lists say, so a valve that's kept closed stays closed.
test "no shift has a crew stop both pumps without a flag, or a caution that prevents it" (
  seed: u64,
) {
  shutdown = random_shutdown(seed)
  for shift in 0..shutdown.plan.shifts.size {
    blocked = shutdown.blocked_in(shift)
    left_closed = shutdown.left_closed(shift)
    for pair in shutdown.plant.pump_pairs {
      name = shutdown.name_of(pair)
      if shutdown.shift_text(shift).any(line => line.contains(": {name}, by")) { continue }

      cautions = shutdown.cautions(shift).filter(caution => caution.ends_with("{name} both stop"))
      is_stopped = shutdown.pumps_running(pair, left_closed + blocked) == 0
      is_down_to_earlier_shifts = shutdown.pumps_running(pair, left_closed) == 0
        and shutdown.pumps_running(pair, blocked) == 2
      if is_stopped and not is_down_to_earlier_shifts {
        heeded = shutdown.after_heeding(cautions, shift)
        expect shutdown.pumps_running(pair, heeded.left_closed(shift) + blocked) > 0
      } else {
        expect not cautions.any(caution => caution.starts_with("WP"))
      }
    }
  }
}

fn Shutdown.expect_outage(self, text: [Text], closed: [Id], sites: [Id]) {
  equipment = @plant.ids_where(kind => kind is :pump | :equipment).filter(id => not sites.has(id))
  cut_off = equipment.filter(id => not is_pressurized(@plant, id, closed))
  stopped =
    equipment.filter(id => not cut_off.has(id) and not is_running(@plant, id, closed + sites))
  expect @listed(text, "Cut off") == cut_off
  expect @listed(text, "Stopped, but still under pressure") == stopped
}

test "only equipment that pressure can't reach is listed as cut off" (seed: u64) {
  shutdown = random_shutdown(seed)
  for shift in 0..shutdown.plan.shifts.size {
    sites = shutdown.sites_in(shift)
    shutdown.expect_outage(shutdown.shift_text(shift), shutdown.closed_in(shift), sites)
  }

  for at, package in shutdown.plan.packages {
    shutdown.expect_outage(
      shutdown.package_text(at),
      shutdown.valves_of(at),
      shutdown.sites_of(package),
    )
  }
}

// The same plant, with every line written as flow.
fn with_only_flow(plant: Network) -> Network {
  var network = Network.new()
  for item in plant.items { _ = network.add(item) }
  for pipe in plant.pipes { network.connect(pipe.from, pipe.to, :flow) }
  network
}

test "writing a line as recycle or as flow makes no difference to any package's valves" (
  seed: u64,
) {
  shutdown = random_shutdown(seed)
  as_flow = shutdown_of(shutdown.plant, shutdown.plan, with_only_flow(shutdown.plant))
  for at in 0..shutdown.plan.packages.size {
    expect as_flow.valves_of(at) == shutdown.valves_of(at)
    expect as_flow.is_called_isolated(at) == shutdown.is_called_isolated(at)
  }
}

// The tests above would pass on drafts that had nothing in them.
test "random drafts have every kind of list and warning" {
  drafts = List.filled_by(100, seed => random_shutdown(u64(seed)).draft.join("\n"))
  for words in [
    "No package is open",
    "Isolated once",
    "NOT ISOLATED",
    "BOTH PUMPS",
    "Carried over",
    "keep closed",
    "At the end, reopen",
    "Cut off",
    "can't be used",
    "before working on",
    "Finish shift",
    "Earlier valves stay closed",
    "before relying",
  ] {
    expect drafts.count(text => text.contains(words)) >= 3
  }
}

// ## Following a shutdown

// `closed` is what the crew has really closed, by doing only what the draft and the sheets say.
// `in_doubt` has the valves that it closed and then worked on, until a sheet says how to leave
// them. `sheets` are those of its hand-backs.
data Crew {
  app: App,
  shutdown: Shutdown,
  closed: List<Id> = [],
  in_doubt: List<Id> = [],
  sheets: List<Text> = [],
}

fn Crew.read_draft(edit self) {
  @shutdown.plan = @app.analysis.plan.value
  @shutdown.draft = lines_of(draft.write(@app.analysis.value))
  if @shutdown.plan.now is some(now) {
    sites = @shutdown.sites_in(now.shift)
    @in_doubt += @closed.filter(id => sites.has(id))
    @closed.retain(id => not sites.has(id))
  }
}

// A sheet accounts for each valve that the packages it ends have a job on.
fn Crew.check_worked_on(edit self, sheet: [Text], ended: [Package], to_close: [Id]) {
  heading = "Worked on, and taken to be open"
  sites = ended.flat_map(package => @shutdown.sites_of(package))
  valves = @shutdown.plant.ids_where(kind => kind == :valve)
  listed = @shutdown.as_listed(sheet, heading)
  expect listed == valves.filter(id => sites.has(id) and not to_close.has(id))
  expect says(sheet, heading) == not listed.is_empty()
  @in_doubt.retain(id => not listed.has(id) and not to_close.has(id))
}

fn Crew.close_valves(edit self) {
  if @shutdown.plan.now is some(now) {
    @closed += @shutdown.listed(@shutdown.shift_text(now.shift), "Close now")
  }

  @app.close_valves()
  @read_draft()
}

fn Crew.hand_over(edit self) {
  before = @shutdown
  text = before.shift_text(before.plan.now?.shift else -1)
  @app.open_handover()
  some(:handover(page)) = copy @app.dialog else {
    // Otherwise, some package would be in progress that no valves can isolate.
    var forced = copy before
    forced.plan.start_next_shift([])
    expect says(text, "Close now") or forced.in_progress().any(package => forced.is_open(package))
    return
  }

  sheet = lines_of(page.value)
  reopened = before.listed(sheet, "Reopen")
  expect reopened == before.listed(text, "At the end, reopen") and not says(text, "Close now")
  @closed.retain(id => not reopened.has(id))
  unfinished = before.in_progress().filter(is_unfinished)
  expect before.is_safe(unfinished, @closed)

  @app.hand_over()
  @read_draft()
  shift = (before.plan.now?.shift else -1) + 1
  expect @shutdown.plan.now?.shift == shift
  (promised, found) = (below(sheet, "== Shift {shift + 1} "), @shutdown.shift_text(shift))
  expect before.listed(promised, "Close now") == before.listed(found, "Close now")
  expect flags_in(promised) == flags_in(found)
  ended = before.in_progress()
    .filter(package => package.last_shift < shift and not is_unfinished(package))
  @check_worked_on(sheet, ended, before.listed(promised, "Close now"))
  for at, package in before.plan.packages {
    overruns = package.last_shift == shift - 1 and is_unfinished(package)
    expect says(below(sheet, "Overrunning"), "WP{at + 1} ") == overruns
    expect @shutdown.plan.packages[at].last_shift
      == if overruns { shift } else { package.last_shift }
    if overruns { expect says(@shutdown.package_text(at), "LATE") }
  }
}

// Tries to hand back any package. Few would be ready by chance, so it often finishes the jobs
// first.
fn Crew.hand_back(edit self, edit rng: Rng) {
  if @shutdown.plan.packages.is_empty() { return }
  at = rng.below(@shutdown.plan.packages.size)
  for index, job in copy @shutdown.plan.packages[at].jobs {
    if job.is_finished or rng.below(4) == 0 { continue }
    @select(:job(Slot { package: at, at: index }))
    @app.apply(:toggle_finished)
  }

  @read_draft()
  before = @shutdown
  package = before.plan.packages[at]
  is_ready = before.in_progress().has(package)
    and before.is_called_isolated(at)
    and not is_unfinished(package)
  @select(:package(at))
  @app.open_hand_back()
  some(:hand_back(_, page)) = copy @app.dialog else {
    expect not is_ready and not @app.notice.is_empty() and @app.analysis.plan.value == before.plan
    return
  }

  expect is_ready
  @app.hand_back(at)
  @read_draft()
  shift = @shutdown.plan.now?.shift else panic("it hasn't started")
  ended = Package { ..package, last_shift: shift, handed_back_in: shift }
  expect before.plan.is_current(shift)
  for other, was in before.plan.packages {
    expect @shutdown.plan.packages[other] == if other == at { ended } else { was }
  }

  sheet = lines_of(page.value)
  @sheets.push(sheet.join("\n"))
  @check_worked_on(sheet, [package], [])
  @reopen_for(before, at, sheet)
}

fn Crew.select(edit self, row: Row) {
  @app.select(@app.rows.value.find(row) else panic("there's no such row"))
}

// Follows a hand-back's sheet. The draft has been read again since `before`.
fn Crew.reopen_for(edit self, before: Shutdown, at: Size, sheet: [Text]) {
  (plant, valves) = (before.plant, before.valves_of(at))
  own_sites = before.sites_of(before.plan.packages[at])
  its_valves = @closed.sorted().filter(id => {
    valves.has(id) or own_sites.any(site => is_joined(plant, site, id, valves, follows_flow: false))
  })

  reopened = before.listed(sheet, "Reopen")
  expect (reopened + before.listed(sheet, "Keep closed")).sorted() == its_valves

  var needed = List<Id>()
  for other in 0..before.plan.packages.size { needed += @shutdown.valves_of(other) }
  expect not reopened.any(id => needed.has(id))

  // Work may not have begun on a valve that's on record, so the crew is safe whichever has.
  sites = @shutdown.in_progress().flat_map(package => before.sites_of(package))
  on_record = ids_of(plant, before.plan.record().join(" ")).filter(id => not own_sites.has(id))
  expect not may_let_pressure_in(plant, sites, on_record, reopened)

  // Nothing else is a reason to keep a valve closed.
  free = its_valves.filter(id => not needed.has(id))
  if not may_let_pressure_in(plant, sites, on_record, free) { expect reopened == free }

  @closed.retain(id => not reopened.has(id))
}

// Any edit, on any row. It mustn't change what's done, or take anything from what's in progress.
fn Crew.make_edit(edit self, edit rng: Rng) {
  before = @shutdown
  job = Job { tag: before.plant.items[rng.below(before.plant.items.size)].tag, title: "Fix" }
  var changes: List<Edit> = [
    :move_up,
    :move_down,
    :start_earlier,
    :start_later,
    :lengthen,
    :shorten,
    :unplan,
    :add_shift,
    :delete,
    :nest_in_new_package,
    :add_job(job),
    :add_job(job),
  ]
  changes.grow_by(6, :toggle_finished)
  if not before.plan.packages.is_empty() {
    changes.push(:nest_in(rng.below(before.plan.packages.size)))
  }

  @app.select(rng.below(@app.rows.value.size))
  if changes.get(rng.below(changes.size + 1)) is some(change) {
    @app.apply(change)
  } else {
    @app.group()
  }

  @read_draft()

  now = before.plan.now else return
  expect @shutdown.plan.now == now
  for at, package in @shutdown.plan.packages {
    if @shutdown.is_done(package) { expect before.plan.packages[at] == package }
  }

  for at, package in before.plan.packages {
    if before.is_done(package) { expect @shutdown.plan.packages[at] == package }
  }

  expect @shutdown.in_progress().size >= before.in_progress().size
  for package in before.in_progress() {
    expect @shutdown.in_progress().any(same => {
      same.name == package.name
        and same.first_shift == package.first_shift
        and package.jobs.all(job_before => same.jobs.any(kept => kept.tag == job_before.tag))
    })
  }
}

fn Shutdown.in_progress(self) -> List<Package> {
  now = @plan.now else return []
  @plan.packages.filter(package => package.first_shift <= now.shift and not @is_done(package))
}

fn Crew.check_draft(self) {
  shutdown = @shutdown
  now = (shutdown.plan.now else return).shift
  text = shutdown.shift_text(now)
  expect shutdown.listed(text, "Closed") == @closed.sorted()

  // No valve that may still be closed is forgotten.
  expect @in_doubt.all(id => shutdown.sites_in(now).has(id))
  expect (shutdown.draft.first_where(line => line.starts_with("==")) else "").starts_with(
    "== Shift {now + 1} "
  )

  top = below(shutdown.draft, "Needs attention").join(" ")
  var to_close = Set<Id>()
  for at, package in shutdown.plan.packages {
    if shutdown.is_done(package) {
      expect not is_unfinished(package)
        and not shutdown.draft.any(line => line.contains("WP{at + 1} "))
    } else if package.first_shift <= now and not package.jobs.is_empty() {
      open = shutdown.valves_of(at).filter(id => not @closed.has(id))
      to_close.extend(open)
      expect not shutdown.is_open(package)
      expect shutdown.is_called_isolated(at) == open.is_empty()
      expect says(shutdown.package_text(at), "CLOSE VALVES") == not open.is_empty()
      if open.is_empty() { expect shutdown.is_safe([package], @closed) }

      warning = top.cut_text("WP{at + 1} CLOSE VALVES. ").1
      expect warning.map(rest => shutdown.valves_named(rest.cut('.').0))
        == if open.is_empty() { none } else { open }
    }
  }

  expect shutdown.listed(text, "Close now") == to_close.keys().sorted()
  expect says(shutdown.draft, "No package is open")
    == (to_close.is_empty() and not shutdown.draft.any(line => {
      line.contains("BOTH PUMPS") or line.contains("NOT ISOLATED")
    }))

  if not to_close.is_empty() {
    expect not shutdown.listed(text, "At the end, reopen").any(id => @closed.has(id))
  }

  for shift in now..shutdown.plan.shifts.size { shutdown.check_shift(shift, is_later: shift > now) }
}

fn Shutdown.check_shift(self, shift: Int, is_later: Bool) {
  text = @shift_text(shift)
  closed = @closed_in(shift)
  sites = @sites_in(shift)
  @expect_end_lists(shift)
  @expect_outage(text, closed, sites)
  expect flags_in(text)
    == @stopped_pairs([shift]).map(pair => "BOTH PUMPS STOPPED in shift {shift + 1}: {pair}")
  if is_later {
    expect @listed(text, "Carried over")
      == @listed(@shift_text(shift - 1), "At the end, carry over").filter(id => not sites.has(id))
  }
}

// Calls `check` after each step of a random shutdown.
fn follow(seed: u64, check: fn(Crew)) {
  shutdown = random_shutdown(seed)
  var crew = Crew { app: App.new(shutdown.plant, shutdown.plan), shutdown }, rng = random.new(seed)
  for _ in 0..36 {
    match rng.below(6) {
      0 => crew.hand_over()
      1 => crew.close_valves()
      2 => crew.hand_back(edit rng)
      else => crew.make_edit(edit rng)
    }

    check(crew)
  }
}

test "whatever the planner does, the record is what the crew has closed, and it's kept safe" (
  seed: u64,
) {
  set_time_limit(120s)
  follow(seed, crew => crew.check_draft())
}

// The test above would pass if no shutdown ever got going.
test "random shutdowns get under way, overrun, hand back and leave valves that nothing needs" {
  set_time_limit(120s)
  var drafts = List<Text>(), sheets = Set<Text>()
  for seed in 0..30 {
    follow(u64(seed), crew => {
      crew.check_draft()
      drafts.push(crew.shutdown.draft.join("\n"))
      sheets.extend(crew.sheets)
    })
  }

  for words in [
    "Now in shift 3",
    "CLOSE VALVES",
    "Isolated. ",
    "LATE",
    "until the other valves",
    ", V",
  ] {
    expect drafts.count(text => text.contains(words)) >= 3
  }

  for words in ["Reopen", "Keep closed", "Worked on"] {
    expect sheets.count(text => text.contains(words)) >= 3
  }
}
