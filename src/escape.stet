// Makes Escape close any dialog, however soon the next key follows.
//
// A terminal begins its own key codes with Escape, so an Escape that arrives together with other
// keys can be read as part of one. If the dialog stayed open, an Enter that was typed ahead would
// confirm it. README.md lists the few cases that can't be told from a real key's code.
import extra/term_ui as ui
import ./app { App }

// No command uses Alt. With this off, Escape and most keys after it are read as two keys.
pub const uses_alt = false

// Every dialog calls this, since only the handlers inside an open dialog get its keys.
pub fn close_dialog_if_pressed(edit app: App) {
  if ui.is_pressed(:escape, help: "back") { app.close_dialog() }

  // Escape, O and one more key may make a code that means nothing, and those two keys are lost.
  // Such a code isn't a key, so `intercept_keys` never sees it.
  ui.on_event(event => {
    is_escape = event is :unknown(code) and code.starts_with("\x1bO")
    if is_escape { app.close_dialog() }
    is_escape
  })
}

// Codes begin with Escape and O or [. If no code follows, those two keys still arrive as one, with
// Alt. This closes any dialog for the Escape, and returns the other key for the caller to act on.
pub fn split_off_next_key(edit app: App) -> Char? {
  var next_key: Char? = none
  ui.intercept_keys(event => {
    :key(:char(key), :alt) = event else return false
    app.close_dialog()
    next_key = key
    true
  })

  next_key
}
