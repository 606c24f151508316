import ./plants { Sketch, Spot, ids_of, is_pressurized, platform, tags_of }

fn isolate(network: Network, sites: [Id]) -> Isolation {
  surround(network, usable_valves(network, Set.of(sites)), sites)
}

fn valves_around(tags: Str) -> Text {
  network = platform()
  isolation = isolate(network, ids_of(network, tags))
  expect isolation.is_complete()
  tags_of(network, isolation.valves)
}

test "the nearest valves are closed, downstream as well as upstream" {
  expect valves_around("P-120A") == "HV-121A HV-122A"
  expect valves_around("V-100") == "XV-100 XV-110 XV-200 XV-300"
}

test "jobs that are grouped share their valves, and one between them stays open" {
  expect valves_around("P-120A F-120A") == "HV-121A HV-122A"
  expect valves_around("P-120A E-120A") == "HV-121A HV-123A"
}

test "a job on a valve is isolated on both sides" {
  expect valves_around("HV-122A") == "HV-121A HV-123A"
}

test "work with no valve between it and a source or an outlet can't be isolated" {
  (tag, source) =
    each(("CH-100", "WELLS"), ("XV-100", "WELLS"), ("WELLS", "WELLS"), ("XV-140", "OIL"))
  network = platform()
  isolation = isolate(network, ids_of(network, "P-120A {tag}"))
  expect not isolation.is_complete() and tags_of(network, isolation.open_sources) == source
}

test "a drain isn't a pressure source" { expect valves_around("HV-312A") == "HV-311A HV-312B" }

test "work is isolated whenever valves can do it" (sketch: Sketch, first: Spot, second: Spot?) {
  network = sketch.network()
  sites: List<Id> = [first, second else first]
  isolation = isolate(network, sites)
  every_valve = network.ids_where(kind => kind == :valve).filter(id => not sites.has(id))
  expect isolation.is_complete()
    == not sites.any(site => is_pressurized(network, site, every_valve))
  expect isolation.is_complete()
    == not sites.any(site => is_pressurized(network, site, isolation.valves))
}
