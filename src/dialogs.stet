// The dialogs that open over the outline.
import unicode
import extra/term_ui as ui
import ./analysis { Analysis }
import ./app { App }
import ./edits { Edit }
import ./escape
import ./network { Id, Network }
import ./page { Page }
import ./plan { Job, Slot }
import ./report
import ./schedule { site_of }
import ./styles

const list_height = 10

const key_guide = [
  ("↑ ↓  j k", "Select a row. Tab goes to the details, to scroll them."),
  ("a", "Add a job."),
  ("n  →", "Nest the job in a package, or in a new one."),
  ("←", "Take the job out of its package."),
  ("g", "Group with unplanned jobs inside it or sharing a valve."),
  ("J K", "Move the job or package down or up."),
  ("< >", "Start the package a shift earlier or later."),
  ("+ -", "Make the package a shift longer or shorter."),
  ("Space", "Mark the job finished or unfinished."),
  ("s", "Add a shift after this one."),
  ("r", "Rename."),
  ("x", "Delete. A package's jobs become unplanned."),
  ("H", "Hand over to the next shift, or start the first."),
  ("C", "Put this shift's valves on record, once they're closed."),
  ("O", "Hand a finished package back, and reopen its valves."),
  ("u", "Undo."),
  ("d", "Read the draft. There, p prints it and quits."),
  ("q", "Quit. Changes are saved as you go."),
]

pub fn show(edit app: App) {
  dialog = copy app.dialog else return
  match dialog {
    :job_site => job_site(edit app)
    :job_title(site) => job_title(edit app, site)
    :rename => rename(edit app)
    :nest => nest(edit app)
    :help => help(edit app)
    :draft(page) => draft(edit app, page.value)
    :handover(page) => if sheet(edit app, "Handover", page.value, "hand over") { app.hand_over() }
    :hand_back(package, page) => if sheet(edit app, "Hand back", page.value, "hand back") {
      app.hand_back(package)
    }
  }
}

fn job_site(edit app: App) {
  ui.dialog("site", "What is the job on?", width: :fixed(60), () => {
    is_entered =
      ui.text_input("search", edit app.typed, placeholder: "Part of a tag or description")
    if ui.has_changed("search text", app.typed) { app.choice = 0 }

    matches = search(app.analysis.network.value, app.typed)
    app.choice = ui.list(
      "items",
      matches.size,
      app.choice,
      takes_focus: false,
      height: :fixed(list_height),
      at => {
        item = app.analysis.network.items[matches[at]]
        ui.label("{item.tag.pad_end(10)} {item.kind.name.pad_end(10)} {item.description}")
      },
    )

    if is_entered and matches.get(app.choice) is some(site) { app.open(:job_title(site)) }
    escape.close_dialog_if_pressed(edit app)
    ui.key_help()
  })
}

// An exact tag comes first, so that V-100 and Enter doesn't choose XV-100.
fn search(network: Network, typed: Str) -> List<Id> {
  wanted = unicode.lower(typed.trim())
  var matches = List<Id>()
  for id, item in network.items {
    if unicode.lower("{item.tag} {item.description}").contains(wanted) { matches.push(id) }
  }

  matches.sorted_by(id => {
    tag = network.items[id].tag
    (tag != typed.trim(), unicode.lower(tag) != wanted)
  })
}

fn job_title(edit app: App, site: Id) {
  tag = app.analysis.network.items[site].tag
  ui.dialog("title", "What has to be done to {tag}?", width: :fixed(60), () => {
    if ui.text_input("title", edit app.typed) {
      app.apply(:add_job(Job { tag, title: app.typed.trim() }))
    }

    escape.close_dialog_if_pressed(edit app)
    ui.key_help()
  })
}

fn rename(edit app: App) {
  ui.dialog("rename", "Rename", width: :fixed(60), () => {
    if ui.text_input("name", edit app.typed) { app.apply(:rename(app.typed.trim())) }
    escape.close_dialog_if_pressed(edit app)
    ui.key_help()
  })
}

fn nest(edit app: App) {
  :job(slot) = app.cursor() else panic("this dialog only opens on a job")
  analysis = app.analysis
  options = destinations(analysis.value, slot)
  ui.dialog("nest", "Nest {analysis.plan.value.job(slot).tag} in", width: :fixed(70), () => {
    app.choice = ui.list(
      "packages",
      options.size,
      app.choice,
      height: :at_most(list_height),
      at => ui.row(gap: 1, () => {
        ui.label(options[at].name, width: :fill)
        ui.label(options[at].benefit, style: styles.style(:good))
      }),
    )

    if ui.is_pressed(:char('j')) and app.choice + 1 < options.size { app.choice += 1 }
    if ui.is_pressed(:char('k')) and app.choice > 0 { app.choice -= 1 }
    if ui.is_pressed(:enter, help: "nest") { app.apply(options[app.choice].change) }
    escape.close_dialog_if_pressed(edit app)
    ui.key_help()
  })
}

data Destination {
  name: Text,
  benefit: Text = "",
  is_inside: Bool = false,
  shared_valves: Size = 0,
  change: Edit,
}

// The packages that the job is inside come first, then those that share the most valves, then a
// new package, and then the rest. Done packages are left out.
fn destinations(analysis: Analysis, slot: Slot) -> List<Destination> {
  network = analysis.network.value
  plan = analysis.plan.value
  job = plan.job(slot)
  needed = analysis.grouping.isolation_of(job).valves.size
  var options: List<Destination> = [
    Destination { name: "A new package", change: :nest_in_new_package },
  ]
  for package, isolation in analysis.schedule.isolations {
    if package == slot.package or plan.is_done(package) { continue }
    is_inside = isolation.inside(network).has(site_of(network, job))
    shared_valves = analysis.grouping.shared_valves(job, isolation)
    options.push(Destination {
      name: "{report.package_name(plan, package)} ({report.span(plan, package)})",
      benefit: if is_inside {
        "no more closures"
      } else if shared_valves > 0 {
        "shares {shared_valves} of {needed} valves"
      } else {
        ""
      },
      is_inside,
      shared_valves,
      change: :nest_in(package),
    })
  }

  options.sorted_by(option => if option.is_inside { (0, 0) } else { (1, -option.shared_valves) })
}

fn help(edit app: App) {
  ui.dialog("help", "Keys", width: :fixed(70), () => {
    for (keys, action) in key_guide { ui.label("{keys.pad_end(10)}{action}") }
    escape.close_dialog_if_pressed(edit app)
    ui.key_help()
  })
}

fn draft(edit app: App, page: Page) {
  ui.dialog("draft", "Draft", width: :percent(100), height: :percent(100), () => {
    styles.scrolling_page("lines", page)
    if ui.is_pressed(:char('p'), help: "print and quit") {
      app.wants_print = true
      ui.quit()
    }

    escape.close_dialog_if_pressed(edit app)
    ui.key_help()
  })
}

// Returns true when the planner confirms the sheet. `action` says what that will do.
fn sheet(edit app: App, title: Str, page: Page, action: Str) -> Bool {
  var is_confirmed = false
  ui.dialog(title, title, width: :percent(100), height: :percent(100), () => {
    styles.scrolling_page("lines", page)
    is_confirmed = ui.is_pressed(:enter, help: action)
    escape.close_dialog_if_pressed(edit app)
    ui.key_help()
  })

  is_confirmed
}
