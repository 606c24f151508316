// The dialogs that open over the outline.
import unicode
import extra/term_ui as ui
import ./app { App }
import ./network { Id, Network }
import ./plan { Job }

const list_height = 10

pub fn show(edit app: App) {
  match app.dialog else return {
    :job_site => job_site(edit app)
    :job_title(site) => job_title(edit app, site)
    :rename => rename(edit app)
  }
}

fn footer(edit app: App) {
  if ui.is_pressed(:escape, help: "cancel") { app.close_dialog() }
  ui.key_help()
}

fn job_site(edit app: App) {
  ui.dialog("site", "What is the job on?", width: :fixed(60), () => {
    is_entered =
      ui.text_input("search", edit app.typed, placeholder: "Part of a tag or description")
    if ui.has_changed("search text", app.typed) { app.choice = 0 }

    matches = search(app.analysis.network.value, app.typed)
    app.choice = ui.list(
      "items",
      matches.size,
      app.choice,
      takes_focus: false,
      height: :fixed(list_height),
      at => {
        item = app.analysis.network.items[matches[at]]
        ui.label("{item.tag.pad_end(10)} {item.kind.name.pad_end(10)} {item.description}")
      },
    )

    if is_entered and matches.get(app.choice) is some(site) { app.open(:job_title(site)) }
    footer(edit app)
  })
}

// An exact tag comes first, so that V-100 and Enter doesn't choose XV-100.
fn search(network: Network, typed: Str) -> List<Id> {
  wanted = unicode.lower(typed.trim())
  var matches = List<Id>()
  for id, item in network.items {
    if unicode.lower("{item.tag} {item.description}").contains(wanted) { matches.push(id) }
  }

  matches.sorted_by(id => {
    tag = network.items[id].tag
    (tag != typed.trim(), unicode.lower(tag) != wanted)
  })
}

fn job_title(edit app: App, site: Id) {
  tag = app.analysis.network.items[site].tag
  ui.dialog("title", "What has to be done to {tag}?", width: :fixed(60), () => {
    if ui.text_input("title", edit app.typed) {
      app.apply(:add_job(Job { tag, title: app.typed.trim() }))
    }

    footer(edit app)
  })
}

fn rename(edit app: App) {
  ui.dialog("rename", "Rename", width: :fixed(60), () => {
    if ui.text_input("name", edit app.typed) { app.apply(:rename(app.typed.trim())) }
    footer(edit app)
  })
}
