// Random plants that the reader accepts, with their text and plans for them.
import random { Rng }
import ./network { Id, Item, Kind, Network, PipeKind, PumpPair }
import ./plan { Plan }
import ./plants { ids_of, plan_of }

const fixed_items: List<(Text, Kind)> = [
  ("A", :pump),
  ("B", :pump),
  ("C", :pump),
  ("IN", :source),
  ("OUT", :outlet),
  ("SEA", :drain),
  ("H1", :junction),
  ("H2", :junction),
  ("E1", :equipment),
  ("E2", :equipment),
]

const pump_count = 3

const trains = ["IN H1", "H1 E1 A H2", "H1 B E2 H2", "H1 C SEA", "H2 OUT"]

// There are three pump trains, up to three more flow lines and a few recycle lines, and each
// stretch of pipe has up to two valves. Any pump may stand by for any others.
pub fn random_plant(edit rng: Rng) -> Network {
  var network = Network.new()
  for (tag, kind) in fixed_items {
    _ = network.add(Item { tag, kind, description: "The {kind.name}" })
  }

  for train in trains {
    ids = ids_of(network, train)
    for at in 1..ids.size {
      lay_pipe(edit network, edit rng, ids[at - 1], ids[at], :flow)
    }
  }

  for kind in List.filled(rng.below(4), PipeKind.flow)
      + List.filled(rng.below(3), PipeKind.recycle) {
    from = rng.below(fixed_items.size)
    to = rng.below(fixed_items.size)
    if from != to { lay_pipe(edit network, edit rng, from, to, kind) }
  }

  // A line that's laid at random is seldom a pump's last way out, as a minimum-flow line often is.
  for from in ids_of(network, "A B H2") {
    if rng.below(3) == 0 {
      lay_pipe(edit network, edit rng, from, ids_of(network, "H1")[0], :recycle)
    }
  }

  // One pipe is written as a recycle line too, in either direction.
  pipe = network.pipes[rng.below(network.pipes.size)]
  (from, to) = if rng.below(2) == 0 { (pipe.from, pipe.to) } else { (pipe.to, pipe.from) }
  network.connect(from, to, :recycle)

  for duty in 0..pump_count {
    for standby in 0..pump_count {
      if duty != standby and rng.below(2) == 0 { network.add_pump_pair(PumpPair { duty, standby }) }
    }
  }

  network
}

fn lay_pipe(edit network: Network, edit rng: Rng, from: Id, to: Id, kind: PipeKind) {
  var end = from
  for _ in 0..[0, 1, 1, 1, 1, 1, 1, 1, 2, 2][rng.below(10)] {
    valve = network.items.size
    _ = network.add(Item { tag: "V{valve}", kind: :valve })
    network.connect(end, valve, kind)
    end = valve
  }

  network.connect(end, to, kind)
}

// Writes a network as a person might: in any order, with chains of any length, uneven spacing,
// comments and repeated lines.
pub fn text_of(network: Network, edit rng: Rng) -> Text {
  var lines = network.items.map(item => "{item.kind.name} {item.tag}\t{item.description}")
  for at, pipe in network.pipes {
    continues_line =
      network.pipes.get(at - 1) is some(last) and last.to == pipe.from and last.kind == pipe.kind
    if not continues_line or rng.below(8) == 0 {
      lines.push("{pipe.kind.name} {network.items[pipe.from].tag}")
    }

    lines[lines.size - 1] += "{[">", " > ", "\t>  "][rng.below(3)]}{network.items[pipe.to].tag}"
  }

  for pair in network.pump_pairs {
    lines.push("standby {network.items[pair.standby].tag}  for {network.items[pair.duty].tag}")
  }

  repeats = lines.filter(line => line.cut(' ').0 is "flow" | "recycle" | "standby")
  lines += [repeats[rng.below(repeats.size)], "", "# flow IN > OUT", "#standby A for B"]
  rng.shuffle(edit lines)
  lines.map(line => " ".repeat(rng.below(2)) + line + ["\n", "\r\n", " \n"][rng.below(3)]).join("")
}

// There are up to four packages of up to three jobs, which take up to three shifts each. Work
// that's scattered seldom interacts, so most plans keep to the pumps, or to one pump and what's
// next to it.
pub fn random_plan(network: Network, edit rng: Rng) -> Plan {
  sites: List<Id> = match rng.below(3) {
    0 => ids_of(network, "A B C")
    1 => ids_of(network, "A") + network.neighbors(0, :either_way)
    else => network.ids_where(_ => true)
  }

  var parts = List<Text>()
  for _ in 0..[1, 2, 3, 3, 4, 4][rng.below(6)] {
    first_shift = rng.below(3)
    var part = "{first_shift}-{first_shift + [0, 0, 0, 0, 1, 2][rng.below(6)]}"
    for _ in 0..[0, 1, 1, 1, 1, 1, 2, 3][rng.below(8)] {
      site = sites[rng.below(sites.size)]
      part += " {network.items[site].tag}{["", "*"][rng.below(2)]}"
    }

    parts.push(part)
  }

  plan_of(parts.join(";"))
}
