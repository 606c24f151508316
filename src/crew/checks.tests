// Compares a shift's lists with the model, in ways that hold both before and during a shutdown.
import ../network { Id }
import ../plants { is_pressurized, is_running }
import ./model { is_unfinished }
import ./reader { Shutdown }

// What the draft says is closed in the shift, and what the plan says is worked on.
pub fn blocked_in(shutdown: Shutdown, shift: Int) -> List<Id> {
  shutdown.closed_in(shift) + shutdown.model().sites_in(shift)
}

// The names of the pairs that have no pump to run if all of these shifts are going on at once.
pub fn stopped_in(shutdown: Shutdown, shifts: [Int]) -> List<Text> {
  shutdown.model().stopped_pairs(shifts.flat_map(shift => blocked_in(shutdown, shift)))
}

pub fn expect_end_lists(shutdown: Shutdown, shift: Int) {
  text = shutdown.shift_text(shift)
  closed = shutdown.closed_in(shift)
  carried = shutdown.listed(text, "At the end, carry over")
  held = shutdown.listed(text, "At the end, keep closed")
  reopened = shutdown.listed(text, "At the end, reopen")
  expect (carried + held + reopened).sorted() == closed
  expect not closed.any(id => shutdown.model().sites_in(shift).has(id))

  var needed_later = List<Id>()
  for at, package in shutdown.plan.packages {
    valves = shutdown.valves_of(at)
    if package.last_shift > shift { needed_later += valves }
    if is_unfinished(package) { expect not valves.any(id => reopened.has(id)) }
  }

  expect carried == closed.filter(id => needed_later.has(id))
}

pub fn expect_outage(shutdown: Shutdown, text: [Text], closed: [Id], sites: [Id]) {
  equipment =
    shutdown.plant.ids_where(kind => kind is :pump | :equipment).filter(id => not sites.has(id))
  cut_off = equipment.filter(id => not is_pressurized(shutdown.plant, id, closed))
  stopped = equipment.filter(
    id => not cut_off.has(id) and not is_running(shutdown.plant, id, closed + sites)
  )
  expect shutdown.listed(text, "Cut off") == cut_off
  expect shutdown.listed(text, "Stopped, but still under pressure") == stopped
}
