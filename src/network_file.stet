// Reads a network from text. README.md describes the format.
import system
import ./network { Id, Item, Kind, Network, Pipe, PipeKind, PumpPair }
import ./reach
import ./service

pub data Mistake { line_number: Int, reason: Text }

Mistake is Shown {
  fn text(self) -> LogLine { "line {@line_number}: {system.unquoted_line(@reason)}" }
}

type Line { number: Int, words: List<Text> }

// Some editor shows each of these as the end of a line, so it has to be one here, or a pipe could
// be taken for part of a comment.
const line_breaks = ["\r\n", "\r", "\u{b}", "\u{c}", "\u{85}", "\u{2028}", "\u{2029}"]

fn with_line_feeds(text: Str) -> Text {
  var plain = copy text
  for line_break in line_breaks { plain = plain.replace(line_break, "\n") }
  plain
}

// The lines that aren't blank or comments.
fn lines_of(text: Str) -> List<Line> {
  var lines = List<Line>()
  for index, content in with_line_feeds(text).lines() {
    words = content.words().map(word => copy word)
    keyword = words.first() else continue
    if not keyword.starts_with("#") { lines.push(Line { number: index + 1, words }) }
  }

  lines
}

fn Line.is_connection(self) -> Bool { @words[0] is "flow" | "recycle" | "standby" }

// The tags between the arrows of a flow or recycle line.
fn Line.chain(self) -> List<Text> { @words[1..].join(" ").split('>').map(tag => copy tag.trim()) }

// Whether the network has all that the line says.
spec fn has_line(network: Network, line: Line) -> Bool {
  match line.words.first() {
    some("flow") => has_chain(network, line.chain(), :flow)
    some("recycle") => has_chain(network, line.chain(), :recycle)
    some("standby") => has_pair(network, line.words)
    else => has_item(network.items, line.words)
  }
}

spec fn has_item(items: [Item], words: [Text]) -> Bool {
  words is [kind, tag, ..] and any item in items { item.tag == tag and item.kind.name == kind }
}

spec fn has_chain(network: Network, tags: [Text], kind: PipeKind) -> Bool {
  every at in 1..tags.size { has_pipe(network, tags[at - 1], tags[at], kind) }
}

spec fn has_pipe(network: Network, from_tag: Str, to_tag: Str, kind: PipeKind) -> Bool {
  network.find(from_tag) is some(from)
    and network.find(to_tag) is some(to)
    and network.pipes.has(Pipe { from, to, kind })
}

// Whether the line is of the pipe's kind, and has its two ends in a row.
spec fn lays(network: Network, line: Line, pipe: Pipe) -> Bool {
  line.words.first() == pipe.kind.name and is_in_chain(network, line.chain(), pipe)
}

spec fn is_in_chain(network: Network, tags: [Text], pipe: Pipe) -> Bool {
  any at in 1..tags.size {
    network.find(tags[at - 1]) == pipe.from and network.find(tags[at]) == pipe.to
  }
}

spec fn has_pair(network: Network, words: [Text]) -> Bool {
  words is [_, standby_tag, "for", duty_tag]
    and network.find(duty_tag) is some(duty)
    and network.find(standby_tag) is some(standby)
    and network.pump_pairs.has(PumpPair { duty, standby })
}

pub fn parse(text: Str) -> Network {
  // No line is skipped. A missing pipe or pair would make a plan look safer than it is.
  claim if succeeds {
    every line in lines_of(text) { has_line(result, line) }
  }

  // No pipe is made up, or given the wrong kind. An extra way out would hide a stopped pump.
  claim if succeeds {
    every pipe in result.pipes {
      any line in lines_of(text) { lays(result, line, pipe) }
    }
  }

  lines = lines_of(text)
  declarations = lines.filter(line => not line.is_connection())
  connections = lines.filter(line => line.is_connection())
  var network = Network.new()

  // Items come first, so that a line can name one that's declared below it.
  for at, line in declarations {
    invariant every done in declarations[..at] { has_item(network.items, done.words) }

    declare(edit network, line)
  }

  for at, line in connections {
    invariant every done in connections[..at] { has_line(network, done) }
    invariant every pipe in network.pipes {
      any done in connections[..at] { lays(network, done, pipe) }
    }

    match line.words[0] {
      "flow" => connect(edit network, line, :flow)
      "recycle" => connect(edit network, line, :recycle)
      else => pair(edit network, line)
    }
  }

  check_valves(network, declarations)
  check_for_missing_pipes(network, declarations)
  network
}

fn Line.mistake(self, reason: Str) -> Mistake { Mistake { line_number: @number, reason } }

fn declare(edit network: Network, line: Line) {
  claim if succeeds { has_item(network.items, line.words) }
  claim (old network).items.is_prefix_of(network.items)

  keyword = line.words[0]
  kind = Kind.from_name(keyword) else {
    keywords = Kind.all.map(each => each.name).join(", ")
    fail line.mistake("expected {keywords}, flow, recycle or standby, but found {keyword}")
  }

  tag = line.words.get(1) else fail line.mistake("this {keyword} needs a tag")
  if tag.contains(">") { fail line.mistake("a tag can't contain >") }
  if not network.add(Item { tag, kind, description: line.words[2..].join(" ") }) {
    fail line.mistake("{tag} is declared twice")
  }
}

fn connect(edit network: Network, line: Line, kind: PipeKind) {
  claim if succeeds { has_chain(network, line.chain(), kind) }
  claim (old network).pipes.is_prefix_of(network.pipes)
  claim every pipe in network.pipes {
    (old network).pipes.has(pipe)
      or (pipe.kind == kind and is_in_chain(network, line.chain(), pipe))
  }

  tags = line.chain()
  if tags.size < 2 or tags.any(tag => tag.is_empty() or tag.contains(" ")) {
    fail line.mistake("expected {kind.name} TAG > TAG > …")
  }

  ids = tags.map(tag => look_up(network, tag, line))
  prove every at, tag in tags { network.find(tag) == ids[at] }
  for at in 1..ids.size {
    if ids[at - 1] == ids[at] { fail line.mistake("{tags[at]} can't flow into itself") }
    network.connect(ids[at - 1], ids[at], kind)
  }
}

fn pair(edit network: Network, line: Line) {
  claim if succeeds { has_pair(network, line.words) }
  claim every known in (old network).pump_pairs { network.pump_pairs.has(known) }

  [_, standby, "for", duty] = line.words else fail line.mistake("expected standby TAG for TAG")
  if standby == duty { fail line.mistake("{duty} can't be its own standby") }
  pumps = PumpPair {
    duty: look_up_pump(network, duty, line),
    standby: look_up_pump(network, standby, line),
  }

  network.add_pump_pair(pumps)
}

fn look_up(network: Network, tag: Str, line: Line) -> Id {
  network.find(tag) else fail line.mistake("{tag} isn't declared")
}

fn look_up_pump(network: Network, tag: Str, line: Line) -> Id {
  id = look_up(network, tag, line)
  if network.items[id].kind != :pump { fail line.mistake("{tag} isn't a pump") }
  id
}

// A tee that's drawn at a valve would seem to be shut off when the valve closes, though it's really
// on one side and stays open.
fn check_valves(network: Network, declarations: [Line]) {
  for id, line in declarations {
    sides = network.neighbors(id, :either_way).size
    if network.is_valve(id) and sides != 2 {
      fail line.mistake("valve {network.items[id].tag} has to join two items, but it joins {sides}")
    }
  }
}

// An item whose pipes were left out would seem to be isolated already.
fn check_for_missing_pipes(network: Network, declarations: [Line]) {
  pressurized = reach.spread(network, :either_way, Set(), network.pressure_sources()).items
  normal = service.flow(network, Set())
  for id, line in declarations {
    item = network.items[id]
    if network.neighbors(id, :either_way).is_empty() {
      fail line.mistake("{item.tag} has no pipes")
    }

    if not pressurized.has(id) { fail line.mistake("nothing joins {item.tag} to a source") }
    if item.kind == :pump and not normal.runs(id) {
      fail line.mistake("nothing flows from a source through {item.tag} to an outlet or a drain")
    }
  }
}
