import random
import unicode
import ./plants { platform_text }
import ./random_plants { random_plant, text_of }

const two_pumps = """
  # A comment.
  flow IN>V1 > A > OUT
  source IN  Well   fluids #2
  valve V1
  pump A
  pump B
  outlet OUT

  flow IN > B > OUT
  standby B for A
  """

fn mistake_in(text: Str) -> Text {
  _ = parse(text) catch mistake { return "{mistake.line_number}: {mistake.reason}" }
  "no mistake"
}

test "items, pipes and pump pairs are read, in any order" {
  network = parse(two_pumps)
  expect network.items[0] == Item { tag: "IN", kind: :source, description: "Well fluids #2" }
  expect network.items.map(item => item.kind) == [:source, :valve, :pump, :pump, :outlet]
  expect network.pipes
    == [(0, 1), (1, 2), (2, 4), (0, 3), (3, 4)].map(((from, to)) => Pipe { from, to })
  expect network.pump_pairs == [PumpPair { duty: 2, standby: 3 }]
  expect network.find("B") == 3 and network.find("b") is none
}

test "a file from Windows reads the same" {
  expect parse("\u{feff}" + two_pumps.replace("\n", "\r\n")).items == parse(two_pumps).items
}

const bypass = Pipe { from: 0, to: 4 }

test "a carriage return alone ends a line, so a comment or a description can't swallow a pipe" {
  before = each("# The bypass", "flow B > SEA\ndrain SEA Overboard")
  expect parse("{two_pumps}\n{before}\rflow IN > OUT").pipes.has(bypass)
  expect mistake_in("source S\r\ndrain D\rflow S > X") == "3: X isn't declared"
}

test "a line separator from a word processor ends a line" {
  expect parse("{two_pumps}\n# The bypass\u{2028}flow IN > OUT").pipes.has(bypass)
}

// Of Unicode's white space, only a tab and the spaces keep text on one line.
test "a pipe is read after any kind of line break, and after no other character" {
  for code in 0..=0x3000 {
    char = Char.of(u32(code)) else continue
    if not char.is_space() and code > 0xff { continue }
    is_break = char.is_space() and char != '\t' and unicode.category(char) != :space_separator
    for before in ["# The bypass", "flow B > SEA\ndrain SEA Overboard"] {
      expect parse("{two_pumps}\n{before}{char}flow IN > OUT").pipes.has(bypass) == is_break
    }
  }
}

test "a line that's repeated adds nothing" {
  network = parse("{two_pumps}\nflow IN > V1 > A\nstandby B for A")
  expect network.neighbors(1, :either_way) == [0, 2] and network.pump_pairs.size == 1
}

test "one pump can stand by for two, and have a standby itself" {
  network = parse(
    "{two_pumps}\npump C\nflow IN > C > OUT\nstandby B for C\nstandby A for B\nstandby C for A"
  )
  expect network.pump_pairs.map(pair => (pair.duty, pair.standby))
    == [(2, 3), (5, 3), (3, 2), (2, 5)]
}

// A network in terms of its tags, which don't depend on the order of the lines.
fn facts(network: Network) -> Set<Text> {
  tags = network.items.map(item => item.tag)
  Set.of(
    network.items.map(item => "{item.tag} is a {item.kind.name}: {item.description}")
      + network.pipes.map(pipe => "{pipe.kind.name} from {tags[pipe.from]} to {tags[pipe.to]}")
      + network.pump_pairs.map(pair => "{tags[pair.standby]} stands by for {tags[pair.duty]}")
  )
}

test "every item, pipe and pair that's written is read, and nothing else" (seed: u64) {
  var rng = random.new(seed)
  network = random_plant(edit rng)
  expect facts(parse(text_of(network, edit rng))) == facts(network)
}

test "a mistake is reported with its line" {
  (line, reason) = each(
    ("valve", "this valve needs a tag"),
    ("valve A", "A is declared twice"),
    ("valve X>Y", "a tag can't contain >"),
    ("valve V2", "valve V2 has to join two items, but it joins 0"),
    ("source S", "S has no pipes"),
    ("equipment E\ndrain D\nflow E > D", "nothing joins E to a source"),
    ("pump C\nflow IN > C", "nothing flows from a source through C to an outlet or a drain"),
    ("flow A", "expected flow TAG > TAG > …"),
    ("flow A >", "expected flow TAG > TAG > …"),
    ("flow A B > OUT", "expected flow TAG > TAG > …"),
    ("flow A > C", "C isn't declared"),
    ("flow A > A", "A can't flow into itself"),
    ("recycle A", "expected recycle TAG > TAG > …"),
    ("recycle A >", "expected recycle TAG > TAG > …"),
    ("recycle A B > OUT", "expected recycle TAG > TAG > …"),
    ("recycle A > A", "A can't flow into itself"),
    ("standby A B", "expected standby TAG for TAG"),
    ("standby A for A", "A can't be its own standby"),
    ("standby V1 for A", "V1 isn't a pump"),
  )
  expect mistake_in("{two_pumps}\n{line}") == "11: {reason}"
}

test "a recycle line to an item that isn't declared is refused" {
  text = platform_text.utf8_lossy()
  expect mistake_in("{text}recycle OIL-OUT > NOPE")
    == "{text.lines().size + 1}: NOPE isn't declared"
}

test "a recycle line alone gives an item its pipes, and joins it to a source" {
  expect mistake_in("{two_pumps}\nvalve V2\nequipment E\nrecycle A > V2 > E") == "no mistake"
}

test "a pump whose only way out or supply is a recycle line is refused" {
  (inlet, outlet) = each(("flow", "recycle"), ("recycle", "flow"))
  lines = "pump P-900\n{inlet} V-100 > P-900\n{outlet} P-900 > V-100"
  expect mistake_in(platform_text.utf8_lossy() + lines)
    .ends_with(": nothing flows from a source through P-900 to an outlet or a drain")
}

test "an unknown keyword is refused" {
  expect mistake_in("tank T").ends_with("equipment, pump, flow, recycle or standby, but found tank")
}

test "a tee at a valve is refused" {
  expect mistake_in("{two_pumps}\n{each("flow", "recycle")} V1 > B")
    == "4: valve V1 has to join two items, but it joins 3"
}

test "no text makes the reader panic" (text: Text) {
  _ = mistake_in(text)
  _ = mistake_in("{two_pumps}\n{each("flow", "recycle", "standby", "pump")} {text}")
}
