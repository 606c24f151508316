// Follows random shutdowns through edits, handovers and hand-backs, and checks them against the
// model.
import random { Rng }
import ../app { App }
import ../draft
import ../edits { Edit }
import ../network { Id }
import ../outline { Row }
import ../plan { Job, Package, Slot }
import ../plants { ids_of, is_joined, may_let_pressure_in }
import ./checks { expect_end_lists, expect_outage, stopped_in }
import ./model { is_unfinished }
import ./reader { Shutdown, below, flags_in, lines_of, random_shutdown, says }

// `closed` is what the crew has really closed, by doing only what the draft and the sheets say.
// `in_doubt` has the valves that it closed and then worked on, until a sheet says how to leave
// them. `sheets` are those of its hand-backs.
data Crew {
  app: App,
  shutdown: Shutdown,
  closed: List<Id> = [],
  in_doubt: List<Id> = [],
  sheets: List<Text> = [],
}

fn Crew.read_draft(edit self) {
  @shutdown.plan = @app.analysis.plan.value
  @shutdown.draft = lines_of(draft.write(@app.analysis.value))
  if @shutdown.plan.now is some(now) {
    sites = @shutdown.model().sites_in(now.shift)
    @in_doubt += @closed.filter(id => sites.has(id))
    @closed.retain(id => not sites.has(id))
  }
}

// A sheet accounts for each valve that the packages it ends have a job on.
fn Crew.check_worked_on(edit self, sheet: [Text], ended: [Package], to_close: [Id]) {
  heading = "Worked on, and taken to be open"
  sites = ended.flat_map(package => @shutdown.model().sites_of(package))
  valves = @shutdown.plant.ids_where(kind => kind == :valve)
  listed = @shutdown.as_listed(sheet, heading)
  expect listed == valves.filter(id => sites.has(id) and not to_close.has(id))
  expect says(sheet, heading) == not listed.is_empty()
  @in_doubt.retain(id => not listed.has(id) and not to_close.has(id))
}

fn Crew.close_valves(edit self) {
  if @shutdown.plan.now is some(now) {
    @closed += @shutdown.listed(@shutdown.shift_text(now.shift), "Close now")
  }

  @app.close_valves()
  @read_draft()
}

fn Crew.hand_over(edit self) {
  before = @shutdown
  text = before.shift_text(before.plan.now?.shift else -1)
  @app.open_handover()
  some(:handover(page)) = copy @app.dialog else {
    // Otherwise, some package would be in progress that no valves can isolate.
    var forced = copy before
    forced.plan.start_next_shift([])
    expect says(text, "Close now")
      or forced.model().in_progress().any(package => forced.model().is_open_to_pressure(package))
    return
  }

  sheet = lines_of(page.value)
  reopened = before.listed(sheet, "Reopen")
  expect reopened == before.listed(text, "At the end, reopen") and not says(text, "Close now")
  @closed.retain(id => not reopened.has(id))
  unfinished = before.model().in_progress().filter(is_unfinished)
  expect before.model().is_safe(unfinished, @closed)

  @app.hand_over()
  @read_draft()
  shift = (before.plan.now?.shift else -1) + 1
  expect @shutdown.plan.now?.shift == shift
  (promised, found) = (below(sheet, "== Shift {shift + 1} "), @shutdown.shift_text(shift))
  expect before.listed(promised, "Close now") == before.listed(found, "Close now")
  expect flags_in(promised) == flags_in(found)
  ended = before.model()
    .in_progress()
    .filter(package => package.last_shift < shift and not is_unfinished(package))
  @check_worked_on(sheet, ended, before.listed(promised, "Close now"))
  for at, package in before.plan.packages {
    overruns = package.last_shift == shift - 1 and is_unfinished(package)
    expect says(below(sheet, "Overrunning"), "WP{at + 1} ") == overruns
    expect @shutdown.plan.packages[at].last_shift
      == if overruns { shift } else { package.last_shift }
    if overruns { expect says(@shutdown.package_text(at), "LATE") }
  }
}

// Tries to hand back any package. Few would be ready by chance, so it often finishes the jobs
// first.
fn Crew.hand_back(edit self, edit rng: Rng) {
  if @shutdown.plan.packages.is_empty() { return }
  at = rng.below(@shutdown.plan.packages.size)
  for index, job in copy @shutdown.plan.packages[at].jobs {
    if job.is_finished or rng.below(4) == 0 { continue }
    @select(:job(Slot { package: at, at: index }))
    @app.apply(:toggle_finished)
  }

  @read_draft()
  before = @shutdown
  package = before.plan.packages[at]
  is_ready = before.model().in_progress().has(package)
    and before.is_called_isolated(at)
    and not is_unfinished(package)
  @select(:package(at))
  @app.open_hand_back()
  some(:hand_back(_, page)) = copy @app.dialog else {
    expect not is_ready and not @app.notice.is_empty() and @app.analysis.plan.value == before.plan
    return
  }

  expect is_ready
  @app.hand_back(at)
  @read_draft()
  shift = @shutdown.plan.now?.shift else panic("it hasn't started")
  ended = Package { ..package, last_shift: shift, handed_back_in: shift }
  expect before.plan.is_current(shift)
  for other, was in before.plan.packages {
    expect @shutdown.plan.packages[other] == if other == at { ended } else { was }
  }

  sheet = lines_of(page.value)
  @sheets.push(sheet.join("\n"))
  @check_worked_on(sheet, [package], [])
  @reopen_for(before, at, sheet)
}

fn Crew.select(edit self, row: Row) {
  @app.select(@app.rows.value.find(row) else panic("there's no such row"))
}

// Follows a hand-back's sheet. The draft has been read again since `before`.
fn Crew.reopen_for(edit self, before: Shutdown, at: Size, sheet: [Text]) {
  (plant, valves) = (before.plant, before.valves_of(at))
  own_sites = before.model().sites_of(before.plan.packages[at])
  its_valves = @closed.sorted().filter(id => {
    valves.has(id) or own_sites.any(site => is_joined(plant, site, id, valves, follows_flow: false))
  })

  reopened = before.listed(sheet, "Reopen")
  expect (reopened + before.listed(sheet, "Keep closed")).sorted() == its_valves

  var needed = List<Id>()
  for other in 0..before.plan.packages.size { needed += @shutdown.valves_of(other) }
  expect not reopened.any(id => needed.has(id))

  // Work may not have begun on a valve that's on record, so the crew is safe whichever has.
  sites = @shutdown.model().in_progress().flat_map(package => before.model().sites_of(package))
  on_record = ids_of(plant, before.plan.record().join(" ")).filter(id => not own_sites.has(id))
  expect not may_let_pressure_in(plant, sites, on_record, reopened)

  // Nothing else is a reason to keep a valve closed.
  free = its_valves.filter(id => not needed.has(id))
  if not may_let_pressure_in(plant, sites, on_record, free) { expect reopened == free }

  @closed.retain(id => not reopened.has(id))
}

// Any edit, on any row. It mustn't change what's done, or take anything from what's in progress.
fn Crew.make_edit(edit self, edit rng: Rng) {
  before = @shutdown
  job = Job { tag: before.plant.items[rng.below(before.plant.items.size)].tag, title: "Fix" }
  var changes: List<Edit> = [
    :move_up,
    :move_down,
    :start_earlier,
    :start_later,
    :lengthen,
    :shorten,
    :unplan,
    :add_shift,
    :delete,
    :nest_in_new_package,
    :add_job(job),
    :add_job(job),
  ]
  changes.grow_by(6, :toggle_finished)
  if not before.plan.packages.is_empty() {
    changes.push(:nest_in(rng.below(before.plan.packages.size)))
  }

  @app.select(rng.below(@app.rows.value.size))
  if changes.get(rng.below(changes.size + 1)) is some(change) {
    @app.apply(change)
  } else {
    @app.group()
  }

  @read_draft()

  now = before.plan.now else return
  expect @shutdown.plan.now == now
  for at, package in @shutdown.plan.packages {
    if @shutdown.model().is_done(package) { expect before.plan.packages[at] == package }
  }

  for at, package in before.plan.packages {
    if before.model().is_done(package) { expect @shutdown.plan.packages[at] == package }
  }

  expect @shutdown.model().in_progress().size >= before.model().in_progress().size
  for package in before.model().in_progress() {
    expect @shutdown.model().in_progress().any(same => {
      same.name == package.name
        and same.first_shift == package.first_shift
        and package.jobs.all(job_before => same.jobs.any(kept => kept.tag == job_before.tag))
    })
  }
}

fn Crew.check_draft(self) {
  shutdown = @shutdown
  now = (shutdown.plan.now else return).shift
  text = shutdown.shift_text(now)
  expect shutdown.listed(text, "Closed") == @closed.sorted()

  // No valve that may still be closed is forgotten.
  expect @in_doubt.all(id => shutdown.model().sites_in(now).has(id))
  expect (shutdown.draft.first_where(line => line.starts_with("==")) else "").starts_with(
    "== Shift {now + 1} "
  )

  top = below(shutdown.draft, "Needs attention").join(" ")
  var to_close = Set<Id>()
  for at, package in shutdown.plan.packages {
    if shutdown.model().is_done(package) {
      expect not is_unfinished(package)
        and not shutdown.draft.any(line => line.contains("WP{at + 1} "))
    } else if package.first_shift <= now and not package.jobs.is_empty() {
      open = shutdown.valves_of(at).filter(id => not @closed.has(id))
      to_close.extend(open)
      expect not shutdown.model().is_open_to_pressure(package)
      expect shutdown.is_called_isolated(at) == open.is_empty()
      expect says(shutdown.package_text(at), "CLOSE VALVES") == not open.is_empty()
      if open.is_empty() { expect shutdown.model().is_safe([package], @closed) }

      warning = top.cut_text("WP{at + 1} CLOSE VALVES. ").1
      expect warning.map(rest => shutdown.valves_named(rest.cut('.').0))
        == if open.is_empty() { none } else { open }
    }
  }

  expect shutdown.listed(text, "Close now") == to_close.keys().sorted()
  expect says(shutdown.draft, "No package is open")
    == (to_close.is_empty() and not shutdown.draft.any(line => {
      line.contains("BOTH PUMPS") or line.contains("NOT ISOLATED")
    }))

  if not to_close.is_empty() {
    expect not shutdown.listed(text, "At the end, reopen").any(id => @closed.has(id))
  }

  for shift in now..shutdown.plan.shifts.size {
    check_shift(shutdown, shift, is_later: shift > now)
  }
}

fn check_shift(shutdown: Shutdown, shift: Int, is_later: Bool) {
  text = shutdown.shift_text(shift)
  closed = shutdown.closed_in(shift)
  sites = shutdown.model().sites_in(shift)
  expect_end_lists(shutdown, shift)
  expect_outage(shutdown, text, closed, sites)
  expect flags_in(text)
    == stopped_in(shutdown, [shift]).map(pair => "BOTH PUMPS STOPPED in shift {shift + 1}: {pair}")
  if is_later {
    expect shutdown.listed(text, "Carried over")
      == shutdown.listed(shutdown.shift_text(shift - 1), "At the end, carry over")
        .filter(id => not sites.has(id))
  }
}

// Calls `check` after each step of a random shutdown.
fn follow(seed: u64, check: fn(Crew)) {
  shutdown = random_shutdown(seed)
  var crew = Crew { app: App.new(shutdown.plant, shutdown.plan), shutdown }, rng = random.new(seed)
  for _ in 0..36 {
    match rng.below(6) {
      0 => crew.hand_over()
      1 => crew.close_valves()
      2 => crew.hand_back(edit rng)
      else => crew.make_edit(edit rng)
    }

    check(crew)
  }
}

test "whatever the planner does, the record is what the crew has closed, and it's kept safe" (
  seed: u64,
) {
  set_time_limit(120s)
  follow(seed, crew => crew.check_draft())
}

// A flag ends with the packages and then the unneeded valves that are to blame, and only a valve's
// tag begins with V in a random plant.
fn has_flag_that_names_valve(printed: Str) -> Bool {
  printed.split_text("BOTH PUMPS").list()[1..].any(flag => flag.cut('.').0.contains(", V"))
}

// The test above would pass if no shutdown ever got going.
test "random shutdowns get under way, overrun, hand back and leave valves that nothing needs" {
  set_time_limit(120s)
  var drafts = List<Text>(), sheets = Set<Text>()
  for seed in 0..30 {
    follow(u64(seed), crew => {
      crew.check_draft()
      drafts.push(crew.shutdown.draft.join("\n"))
      sheets.extend(crew.sheets)
    })
  }

  for words in ["Now in shift 3", "CLOSE VALVES", "Isolated. ", "LATE", "until the other valves"] {
    expect drafts.count(text => text.contains(words)) >= 3
  }

  expect drafts.count(text => has_flag_that_names_valve(text)) >= 3
  for words in ["Reopen", "Keep closed", "Worked on"] {
    expect sheets.count(text => text.contains(words)) >= 3
  }
}
