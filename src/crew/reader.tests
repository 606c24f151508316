// Prints the draft of a random shutdown, and reads it back as a crew would.
//
// The program gets the plant only as text, and the tests get its answers only as text.
import random
import ../draft
import ../network { Id, Network }
import ../network_file
import ../page { Page }
import ../plan { Plan }
import ../plants { analysis_of, ids_of }
import ../random_plants { random_plan, random_plant, text_of }
import ./model { Model }

pub data Shutdown { plant: Network, plan: Plan, draft: List<Text> }

pub fn random_shutdown(seed: u64) -> Shutdown {
  var rng = random.new(seed)
  plant = random_plant(edit rng)
  plan = random_plan(plant, edit rng)
  shutdown_of(plant, plan, network_file.parse(text_of(plant, edit rng)))
}

pub fn shutdown_of(plant: Network, plan: Plan, as_read: Network) -> Shutdown {
  analysis = analysis_of(plan, as_read)
  Shutdown { plant, plan, draft: lines_of(draft.write(analysis)) }
}

pub fn Shutdown.model(self) -> Model { Model { plant: @plant, plan: @plan } }

pub fn lines_of(page: Page) -> List<Text> { page.printed().lines().map(line => copy line) }

// ## Reading the draft

// What's indented below each line that starts with this heading, moved to the margin.
pub fn below(lines: [Text], heading: Str) -> List<Text> {
  var found = List<Text>(), is_below = false
  for line in lines {
    if line.strip_prefix("  ") is some(inner) {
      if is_below { found.push(inner) }
    } else if not line.is_empty() {
      is_below = line.starts_with(heading)
    }
  }

  found
}

pub fn says(lines: [Text], start: Str) -> Bool { lines.any(line => line.starts_with(start)) }

pub fn Shutdown.shift_text(self, shift: Int) -> List<Text> {
  below(@draft, "== Shift {shift + 1} ")
}

pub fn Shutdown.package_text(self, at: Int) -> List<Text> {
  below(@shift_text(max(@plan.packages[at].first_shift, @plan.now?.shift else 0)), "WP{at + 1} ")
}

// The items that are listed below a heading, sorted.
pub fn Shutdown.listed(self, lines: [Text], heading: Str) -> List<Id> {
  @as_listed(lines, heading).sorted()
}

pub fn Shutdown.as_listed(self, lines: [Text], heading: Str) -> List<Id> {
  ids_of(@plant, below(lines, heading).map(line => copy line.cut(' ').0).join(" "))
}

// The tags after a sentence's colon.
pub fn Shutdown.valves_named(self, sentence: Str) -> List<Id> {
  ids_of(@plant, (sentence.cut(':').1 else "").replace(",", ""))
}

pub fn Shutdown.valves_of(self, at: Int) -> List<Id> {
  @listed(@package_text(at), "Surrounding valves")
}

pub fn Shutdown.is_called_isolated(self, at: Int) -> Bool { says(@package_text(at), "Isolated") }

pub fn Shutdown.closed_in(self, shift: Int) -> List<Id> {
  text = @shift_text(shift)
  ["Carried over", "Close at the start", "Closed", "Close now"]
    .flat_map(heading => @listed(text, heading))
    .sorted()
}

// The valves that the shifts before this one said to keep closed.
pub fn Shutdown.left_closed(self, shift: Int) -> List<Id> {
  var valves = List<Id>()
  for past in 0..shift {
    valves += @listed(@shift_text(past), "At the end, keep closed")
  }

  valves
}

// What each of the shift's cautions says after "Finish", unwrapped.
pub fn Shutdown.cautions(self, shift: Int) -> List<Text> {
  @shift_text(shift).join(" ").split_text("Finish ").list()[1..].map(rest => copy rest.cut('.').0)
}

pub fn flags_in(lines: [Text]) -> List<Text> {
  lines.filter(line => line.starts_with("BOTH PUMPS")).map(line => copy line.cut(',').0).sorted()
}
