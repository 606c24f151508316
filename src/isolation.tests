import ./plants { Sketch, Spot, ids_of, is_pressurized, minimum_flow, platform, tags_of }

fn isolate(network: Network, sites: [Id]) -> Isolation {
  surround(network, usable_valves(network, Set.of(sites)), sites)
}

fn valves_around(tags: Str, network: Network = platform()) -> Text {
  isolation = isolate(network, ids_of(network, tags))
  expect isolation.is_complete()
  tags_of(network, isolation.valves)
}

test "the nearest valves are closed, downstream as well as upstream" {
  expect valves_around("P-120A") == "HV-121A HV-122A"
  expect valves_around("V-100") == "XV-100 XV-110 XV-200 XV-300"
}

test "jobs that are grouped share their valves, and one between them stays open" {
  expect valves_around("P-120A F-120A") == "HV-121A HV-122A"
  expect valves_around("P-120A E-120A") == "HV-121A HV-123A"
}

test "a job on a valve is isolated on both sides" {
  expect valves_around("HV-122A") == "HV-121A HV-123A"
}

test "work with no valve between it and a source or an outlet can't be isolated" {
  (tag, source) =
    each(("CH-100", "WELLS"), ("XV-100", "WELLS"), ("WELLS", "WELLS"), ("XV-140", "OIL"))
  network = platform()
  isolation = isolate(network, ids_of(network, "P-120A {tag}"))
  expect not isolation.is_complete() and tags_of(network, isolation.open_sources) == source
}

test "a drain isn't a pressure source" { expect valves_around("HV-312A") == "HV-311A HV-312B" }

test "a recycle line's valve is closed for work at either end" {
  network = platform(minimum_flow)
  expect valves_around("M-130", network) == "HV-130 XV-140"
  expect valves_around("OIL-OUT", network) == "HV-123A HV-123B HV-130 FV-125"
  expect valves_around("V-100", network) == "XV-100 XV-110 XV-200 XV-300 FV-125"
}

test "pressure comes back along a recycle line that has no valve" {
  network = platform("recycle P-120A > WELLS")
  expect tags_of(network, isolate(network, ids_of(network, "P-120A")).open_sources) == "WELLS"
}

fn items_inside(tags: Str) -> Text {
  network = platform()
  tags_of(network, isolate(network, ids_of(network, tags)).inside(network).keys().sorted())
}

test "a valve that's left open is inside, and one that's closed isn't" {
  expect items_inside("P-120A") == "F-120A P-120A"
  expect items_inside("P-120A E-120A") == "F-120A P-120A HV-122A E-120A"
}

test "nothing is inside work that's empty or not isolated" {
  expect items_inside(each("", "P-120A CH-100")) == ""
}

test "work is isolated whenever valves can do it" (sketch: Sketch, first: Spot, second: Spot?) {
  network = sketch.network()
  sites: List<Id> = [first, second else first]
  isolation = isolate(network, sites)
  every_valve = network.ids_where(kind => kind == :valve).filter(id => not sites.has(id))
  expect isolation.is_complete()
    == not sites.any(site => is_pressurized(network, site, every_valve))
  expect isolation.is_complete()
    == not sites.any(site => is_pressurized(network, site, isolation.valves))
}
