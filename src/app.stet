// The state of the interface. There are no ports here.
import ./analysis { Analysis }
import ./edits { Edit, only_rearranges }
import ./hand_back
import ./handover
import ./network { Id, Network }
import ./outline { Row }
import ./page { Page }
import ./plan { Plan, has_same_jobs }
import ./refusal { Refusal }
import ./safeguard { check_isolation }
import ./sheets

// The whole state is copied at every key, so the large parts are shared.
pub type App {
  pub readonly analysis: Frozen<Analysis>,
  pub readonly rows: Frozen<List<Row>>,
  pub readonly selected: Size = 0,
  // What happened at the last key, if that isn't plain to see.
  pub readonly notice: Text = "",
  history: List<Version> = [],

  pub readonly dialog: Dialog? = none,
  // What has been typed into the dialog, and the selected item of its list.
  pub typed: Text = "",
  pub choice: Size = 0,
  // Whether to print the draft once the screen has closed.
  pub wants_print: Bool = false,
}

pub type Dialog =
  | job_site
  | job_title(site: Id)
  | rename
  | nest
  | help
  | draft(Frozen<Page>)
  | handover(Frozen<Page>)
  | hand_back(package: Size, sheet: Frozen<Page>)

type Version { plan: Frozen<Plan>, cursor: Row }

pub fn App.new(take network: Network, take plan: Plan) -> App {
  rows = Frozen.of(outline.rows(plan))
  App { analysis: Frozen.of(Analysis.new(Frozen.of(network), Frozen.of(plan))), rows }
}

pub fn App.cursor(self) -> Row { @rows.value[@selected] }

// Does nothing if there's no such row.
pub fn App.select(edit self, row: Int) {
  if row == @selected or not 0 <= row < @rows.value.size { return }
  @selected = row
  @notice.clear()
}

// If the command is refused, the notice says why.
fn App.attempt(edit self, command: fn(edit App) fails Refusal) {
  command(edit self) catch refusal { @notice = refusal.message() }
}

pub fn App.open(edit self, dialog: Dialog) {
  @typed.clear()
  @choice = 0
  @notice.clear()
  @attempt((edit app) => {
    app.prepare(dialog)
    app.dialog = dialog
  })
}

// Fails if the dialog makes no sense for the selected row.
fn App.prepare(edit self, dialog: Dialog) {
  plan = @analysis.plan.value
  if dialog is :job_site { edits.check_not_done(plan, @cursor().owner()) }
  if dialog is :nest { edits.check_can_leave(plan, edits.slot_of(@cursor())) }
  if dialog is :rename { @typed = edits.name_of(plan, @cursor()) }
}

pub fn App.close_dialog(edit self) { @dialog = none }

pub fn App.apply(edit self, change: Edit) {
  claim if only_rearranges(change, (old self).cursor()) {
    has_same_jobs(@analysis.plan.value, (old @analysis).plan.value)
  }

  claim @analysis.plan.now == (old @analysis).plan.now

  @close_dialog()
  @attempt((edit app) => {
    var plan = app.analysis.plan.value
    cursor = edits.apply(edit plan, app.cursor(), change)
    after = Analysis.new(app.analysis.network, Frozen.of(plan))
    check_isolation(
      app.analysis.value,
      after,
      at => edits.position_before(at, app.cursor(), cursor),
    )
    app.change_to(after, cursor)
    if change is :delete { app.notice = "Deleted. Press u to undo." }
  })
}

// Groups the selected package or job with the unplanned jobs that are inside or share its valves.
pub fn App.group(edit self) {
  network = @analysis.network.value
  plan = @analysis.plan.value
  companions: List<Size> = if @cursor().owner() is some(package) {
    @analysis.grouping.companions(network, plan, @analysis.schedule.isolations[package])
  } else if @cursor() is :job(slot) {
    @analysis.grouping.companions(network, plan, @analysis.grouping.isolation_of(plan.job(slot)))
  } else {
    []
  }

  @apply(:group(companions))
}

pub fn App.close_valves(edit self) {
  @attempt((edit app) => {
    plan = handover.close_valves(app.analysis.value)
    app.change_to(Analysis.new(app.analysis.network, Frozen.of(plan)), app.cursor())
  })
}

pub fn App.open_handover(edit self) {
  @attempt((edit app) => app.open(:handover(Frozen.of(sheets.for_handover(app.analysis.value)))))
}

pub fn App.hand_over(edit self) {
  @close_dialog()
  @attempt((edit app) => {
    after = handover.hand_over(app.analysis.value)
    app.change_to(after, :shift(app.analysis.plan.value.next_shift()))
  })
}

pub fn App.open_hand_back(edit self) {
  @attempt((edit app) => {
    package = edits.package_of(app.cursor())
    app.open(:hand_back(package, Frozen.of(sheets.for_hand_back(app.analysis.value, package))))
  })
}

pub fn App.hand_back(edit self, package: Size) {
  @close_dialog()
  @attempt((edit app) => {
    outcome = hand_back.hand_back(app.analysis.value, package)
    app.change_to(outcome.after, app.cursor())
  })
}

pub fn App.undo(edit self) {
  if @history.pop() is some(version) {
    @show(Analysis.new(@analysis.network, version.plan), version.cursor)
  } else {
    @notice = "There's nothing to undo."
  }
}

fn App.change_to(edit self, take analysis: Analysis, cursor: Row) {
  if analysis.plan.value != @analysis.plan.value {
    @history.push(Version { plan: @analysis.plan, cursor: @cursor() })
  }

  @show(analysis, cursor)
}

fn App.show(edit self, take analysis: Analysis, cursor: Row) {
  @rows = Frozen.of(outline.rows(analysis.plan.value))
  @analysis = Frozen.of(analysis)
  @selected = @rows.value.find(cursor) else panic("an edit selects one of its plan's rows")
  @notice.clear()
}
