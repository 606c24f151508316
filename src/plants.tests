// Networks and plans for tests: the example platform, and small generated ones.
import ./analysis { Analysis }
import ./network { Id, Item, Kind, Network, Pipe, PumpPair }
import ./network_file
import ./plan { Job, Plan, Slot }

pub const platform_text: [u8] = embed "../examples/platform.txt"

pub fn platform(added_lines: Str = "") -> Network {
  network_file.parse(platform_text.utf8_lossy() + added_lines)
}

// The oil pumps' minimum-flow line, back to the separator.
pub const minimum_flow = "valve FV-125\nrecycle OIL-OUT > FV-125 > V-100"

pub fn ids_of(network: Network, tags: Str) -> List<Id> {
  tags.words().map(tag => network.find(tag) else panic("there's no {tag}"))
}

pub fn tags_of(network: Network, ids: [Id]) -> Text { network.tags_of(ids).join(" ") }

// Generated plants have a source, an outlet and a pair of pumps, and six more items that are
// mostly valves. Any item may be piped to any other.
pub type Spot = Int where 0 <= it < 10

pub data Sketch {
  others: [Kind?; 6],
  pipes: List<(Spot, Spot)>,
  recycles: List<(Spot, Spot)>,
  has_trains: Bool,
}

pub fn Sketch.network(self) -> Network {
  var network = Network.new(), kinds: List<Kind> = [:source, :outlet, :pump, :pump]
  for other in @others { kinds.push(other else :valve) }
  for id, kind in kinds { _ = network.add(Item { tag: "T{id}", kind }) }
  network.add_pump_pair(PumpPair { duty: 2, standby: 3 })

  if @has_trains {
    for (from, to) in [
      (0, 8),
      (8, 4),
      (4, 2),
      (2, 5),
      (5, 9),
      (8, 6),
      (6, 3),
      (3, 7),
      (7, 9),
      (9, 1),
    ] {
      network.connect(from, to)
    }
  }

  // With many more pipes, everything would be joined to everything.
  for (from, to) in @pipes.first_items(if @has_trains { 2 } else { 14 }) {
    network.connect(from, to)
  }

  for (from, to) in @recycles.first_items(2) { network.connect(from, to, :recycle) }
  network
}

// A slow search, which reads only the list of pipes.
pub fn is_joined(network: Network, from: Id, to: Id, blocked: [Id], follows_flow: Bool) -> Bool {
  var found: List<Id> = if blocked.has(from) { [] } else { [from] }
  for _ in network.items {
    for Pipe { from: a, to: b, kind } in network.pipes {
      if follows_flow and kind == :recycle { continue }
      if found.has(a) and not blocked.has(b) { found.push_unique(b) }
      if not follows_flow and found.has(b) and not blocked.has(a) { found.push_unique(a) }
    }
  }

  found.has(to)
}

pub fn is_pressurized(network: Network, id: Id, closed: [Id]) -> Bool {
  sources = network.ids_where(kind => kind is :source | :outlet)
  sources.any(source => is_joined(network, source, id, closed, follows_flow: false))
}

// Whether opening some valves lets pressure reach a site that was shut in. This tries every choice
// of which jobs on valves on record have begun.
pub fn may_let_pressure_in(network: Network, sites: [Id], on_record: [Id], opened: [Id]) -> Bool {
  var choices: List<List<Id>> = [copy on_record]
  for valve in on_record.filter(id => sites.has(id)) {
    choices += choices.map(closed => closed.filter(id => id != valve))
  }

  choices.any(closed => {
    left = closed.filter(id => not opened.has(id))
    sites.any(site => {
      is_pressurized(network, site, left) and not is_pressurized(network, site, closed)
    })
  })
}

pub fn is_supplied(network: Network, id: Id, blocked: [Id]) -> Bool {
  sources = network.ids_where(kind => kind == :source)
  sources.any(source => is_joined(network, source, id, blocked, follows_flow: true))
}

pub fn has_way_out(network: Network, id: Id, blocked: [Id]) -> Bool {
  exits = network.ids_where(kind => kind is :outlet | :drain)
  exits.any(exit => is_joined(network, id, exit, blocked, follows_flow: true))
}

pub fn is_running(network: Network, id: Id, blocked: [Id]) -> Bool {
  is_supplied(network, id, blocked) and has_way_out(network, id, blocked)
}

// Builds a plan from text such as "0-1 P-120A F-120A*; 2 V-100", which gives each package's shifts
// and then its jobs' tags. A star marks a job that's finished.
pub fn plan_of(outline: Str) -> Plan {
  var plan = Plan.new()
  for part in outline.split(';') {
    words = part.words().list()
    shifts =
      (words.first() else continue).split('-').map(word => word.to_int() else panic("no shift"))
    while plan.shifts.size <= shifts[0] { plan.insert_shift(plan.shifts.size) }
    package = plan.add_package(words[1..].join("+").replace("*", ""), shifts[0])
    plan.set_last_shift(package, shifts[shifts.size - 1])
    for at, word in words[1..] {
      job = Job { tag: word.trim_suffix("*"), title: "Overhaul", is_finished: word.ends_with("*") }
      plan.insert_job(Slot { package, at }, job)
    }
  }

  plan
}

// A plan that has been handed over as far as `shift`, with these tags on record.
pub fn under_way(outline: Str, shift: Size, record: Str = "") -> Plan {
  var plan = plan_of(outline)
  for _ in 0..=shift { plan.start_next_shift([]) }
  plan.put_on_record(record.words().map(tag => copy tag))
  plan
}

pub fn analysis_of(plan: Plan, network: Network = platform()) -> Analysis {
  Analysis.new(Frozen.of(network), Frozen.of(plan))
}

pub type Few = Int where 0 <= it < 3

pub data SketchedPackage {
  first_shift: Few,
  is_long: Bool,
  spot: Spot,
  other_spot: Spot?,
  is_finished: Bool,
}

// A plan for a generated plant.
pub fn sketched_plan(packages: [SketchedPackage]) -> Plan {
  parts = packages.first_items(4).map(package => {
    last_shift = package.first_shift + if package.is_long { 1 } else { 0 }
    mark = if package.is_finished { "*" } else { "" }
    other = if package.other_spot is some(spot) { "T{spot}*" } else { "" }
    "{package.first_shift}-{last_shift} {other} T{package.spot}{mark}"
  })

  plan_of(parts.join(";"))
}
