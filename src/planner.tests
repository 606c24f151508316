// A planner at a screen with no terminal. Tests of the screen press keys and read it through this.
import extra/term_ui as ui
import ./app { App }
import ./escape
import ./plan { Plan }
import ./plants { platform }
import ./view

pub data Planner { app: App, session: ui.Session, screen: Text = "" }

pub const start_shift = "H\r"

// On a screen this wide, few lines of the details wrap.
const wide = (180, 50)

pub fn Planner.new(take app: App, size: (Int, Int) = wide) -> Planner {
  var planner = Planner { app, session: ui.Session.new(size) }
  planner.press("")
  planner
}

// Opens the plan on the example platform, with any lines added to that.
pub fn planner_of(plan: Plan, added_lines: Str = "", size: (Int, Int) = wide) -> Planner {
  Planner.new(App.new(platform(added_lines), plan), size)
}

pub fn Planner.plan(self) -> Plan { @app.analysis.plan.value }

// ## Pressing keys

pub fn Planner.press(edit self, keys: Str) {
  @session.send_keys(keys, uses_alt: escape.uses_alt)
  @screen =
    @session.render((edit provider) => with ui.View = edit provider { view.show(edit @app) }).text()
}

pub fn Planner.after(take self, keys: Str) -> Planner {
  @press(keys)
  self
}

// Selects the first row that has this text, and then presses the keys.
pub fn Planner.press_on(edit self, text: Str, keys: Str) {
  at = @rows().find_where(row => row.contains(text)) else panic("no row has {text}")
  @press("\x1b[H{"j".repeat(at)}{keys}")
}

pub fn Planner.expect_refusal(edit self, row: Str, keys: Str, reason: Str) {
  before = @plan()
  @press_on(row, keys)
  expect @screen.contains(reason) and @plan() == before and @app.dialog is none
}

// ## Reading the screen
//
// Lines are read with one space between their words, and blank ones are left out.

const border = "│"

// The outline's rows, or the lines of a sheet or the draft while that's open.
pub fn Planner.rows(self) -> List<Text> { @column(1) }

pub fn Planner.row(self, text: Str) -> Text {
  @rows().first_where(row => row.contains(text)) else ""
}

pub fn Planner.details(self) -> List<Text> { @column(3) }

// The choices that n shows.
pub fn Planner.offers(self) -> List<Text> {
  @screen.split_text(border)
    .filter(cell => cell.contains("(shift") or cell.contains("A new package"))
    .map(words_of)
}

// Selects a shift, and returns the valves below a heading in its details.
pub fn Planner.listed(edit self, shift: Int, heading: Str) -> Text {
  @press_on("Shift {shift}", "")
  @in_details(heading)
}

// The valves below a heading in the selected row's details.
pub fn Planner.in_details(self, heading: Str) -> Text { @valves_below(@details(), heading) }

// The valves below a heading on the open sheet.
pub fn Planner.on_sheet(self, heading: Str) -> Text { @valves_below(@rows(), heading) }

fn Planner.valves_below(self, lines: [Text], heading: Str) -> Text {
  network = @app.analysis.network.value
  tags = lines[(lines.find(heading) else return "") + 1..].map(line => copy line.cut(' ').0)
  end = tags.find_where(tag => not (network.find(tag) is some(id) and network.is_valve(id)))
  tags[..end else tags.size].join(" ")
}

// What each line has after this many borders, and before the next.
fn Planner.column(self, borders: Size) -> List<Text> {
  @screen.lines()
    .filter_map(line => line.split_text(border).get(borders))
    .map(words_of)
    .filter(words => not words.is_empty())
}

fn words_of(cell: Str) -> Text { cell.words().list().join(" ") }
