// A Session runs the view with no terminal.
import ./plants { plan_of, platform }

fn render(edit session: ui.Session, edit app: App) -> Text {
  session.render((edit provider) => with ui.View = edit provider { show(edit app) }).text()
}

// Returns the state and the screen after these keys are typed.
fn after(outline: Str, keys: Str) -> (App, Text) {
  var app = App.new(platform(), plan_of(outline)), session = ui.Session.new((100, 30))
  session.send_keys(keys, uses_alt: false)
  screen = render(edit session, edit app)
  (app, screen)
}

fn screen_after(outline: Str, keys: Str) -> Text { after(outline, keys).1 }

// The words of the outline's row that has this text.
fn row_with(screen: Str, text: Str) -> Text {
  rows = screen.lines().filter_map(line => line.split_text("│").get(1))
  (rows.first_where(row => row.contains(text)) else "").words().list().join(" ")
}

test "the outline marks each package and shift" {
  screen = screen_after("0 P-120A; 0 P-120B*; 0-1 CH-100; 1", "")
  expect screen.contains("flags · 1 of 3 jobs finished")
  expect row_with(screen, "Shift 1") == "Shift 1 BOTH PUMPS"
  expect row_with(screen, "WP1") == "WP1 P-120A PUMPS isolated"
  expect row_with(screen, "WP3") == "WP3 CH-100 1-2 PUMPS NOT ISOLATED"
  expect row_with(screen, "WP4") == "WP4 empty"
  expect row_with(screen, "[x]") == "[x] P-120B Overhaul"
}

test "a long name doesn't hide a warning" {
  expect row_with(screen_after("0 {"XV-220 ".repeat(12)}", ""), "WP1").ends_with("NOT ISOLATED")
}

test "the details follow the selection, which stops at each end" {
  expect screen_after("0 P-120A", "k").contains("Close at the start")
  expect screen_after("0 P-120A", "j").contains("Cut off with it")
  expect screen_after("0 P-120A", "\x1b[B\x1b[B").contains("Part of WP1")
  expect screen_after("0 P-120A", "jjjjj").contains("No valve is closed for a job")
}
