import ./network_file
import ./plants {
  Sketch, Spot, ids_of, has_way_out, is_pressurized, is_supplied, platform, tags_of,
}

fn lost(network: Network, closed: Str, worked_on: Str) -> (Text, Text) {
  found = outage(network, Set.of(ids_of(network, closed)), Set.of(ids_of(network, worked_on)))
  (tags_of(network, found.cut_off), tags_of(network, found.stopped))
}

test "nothing is lost while every valve is open" { expect lost(platform(), "", "") == ("", "") }

test "a strainer is cut off with its pump, and the cooler stops but keeps its back pressure" {
  expect lost(platform(), "HV-121A HV-122A", "P-120A") == ("F-120A", "E-120A")
}

test "equipment beyond the valves is cut off too, if only a drain is on its other side" {
  expect lost(platform(), "XV-300 HV-301", "V-300") == ("V-305 P-310A P-310B", "")
}

test "pumps stop when their way out is closed" {
  expect lost(platform(), "HV-130 XV-140", "M-130")
    == ("", "F-120A P-120A E-120A F-120B P-120B E-120B")
}

test "a dead end has no way out to lose, but can be cut off" {
  network = network_file.parse(
    "source S\nvalve V\nvalve W\nequipment TANK\ndrain D\nflow S > V > TANK\nflow S > W > D"
  )
  expect lost(network, "W", "") == ("", "") and lost(network, "V", "") == ("TANK", "")
}

test "a dead end stops when it loses its supply, and a feed when it loses its way out" {
  network = network_file.parse("""
    source WELL
    outlet PIPELINE
    valve V1
    valve V2
    junction J
    equipment TURBINE
    equipment DOSING
    flow WELL > V1 > J > V2 > PIPELINE
    flow J > TURBINE
    flow DOSING > J
    """)
  expect lost(network, "V1", "") == ("", "TURBINE") and lost(network, "V2", "") == ("", "DOSING")
}

test "the causes of a stop are the nearest closures on the side that's lost" {
  network = platform()
  now = flow(network, Set.of(ids_of(network, "XV-100 XV-110 HV-123B XV-220")))
  expect tags_of(network, now.causes(network, ids_of(network, "P-120A")[0]).keys()) == "XV-110"
}

test "the outage agrees with a slow search" (sketch: Sketch, spots: [Spot; 3], site: Spot) {
  network = sketch.network()
  closed: List<Id> = spots.filter(id => network.is_valve(id) and id != site).map(id => Id(id))
  found = outage(network, Set.of(closed), Set.of([Id(site)]))
  for id, item in network.items {
    is_other_equipment = item.kind is :pump | :equipment and id != site
    has_pressure = is_pressurized(network, id, closed)
    has_stopped = (is_supplied(network, id, []) and not is_supplied(network, id, closed + [site]))
      or (has_way_out(network, id, []) and not has_way_out(network, id, closed + [site]))
    expect found.cut_off.has(id) == (is_other_equipment and not has_pressure)
    expect found.stopped.has(id) == (is_other_equipment and has_pressure and has_stopped)
  }
}
