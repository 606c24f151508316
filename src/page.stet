// Lines of text that can be shown on the screen or printed.
import printf
import unicode/wrapping

pub type Tone = plain | heading | muted | good | caution | danger

// `lead` holds the indent and any tag. If `text` wraps, it lines up after that.
pub data Line { lead: Text, text: Text, tone: Tone }

pub type Page { pub readonly lines: List<Line> = [], depth: Size = 0 }

const printed_width = 80

// However long a lead is, the text beside it gets this many columns.
const min_text_width = 20

pub fn Page.new() -> Page { Page {} }

// Tags and titles come from files, so they mustn't be able to move the cursor or forge a line.
pub fn Page.add(edit self, text: Str, tone: Tone = :plain, lead: Str = "") {
  @lines.push(Line {
    lead: "  ".repeat(@depth) + printf.replace_control_chars(lead),
    text: printf.replace_control_chars(text),
    tone,
  })
}

pub fn Page.add_gap(edit self) { @lines.push(Line { lead: "", text: "", tone: :plain }) }

// Adds a title, and indents whatever `fill` adds below it.
pub fn Page.section(edit self, title: Str, tone: Tone = :heading, fill: fn(edit Page)) {
  @add(title, tone)
  @depth += 1
  fill(edit self)
  @depth -= 1
}

pub fn Page.printed(self) -> Text {
  var output = ""
  for line in @lines {
    indent = line.lead.char_count()
    width = max(printed_width - indent, min_text_width)
    rows = wrapping.at_spaces(line.text, F64(width), word => F64(word.char_count()))
    output.add((line.lead + rows.join("\n" + " ".repeat(indent))).trim_end())
    output.add("\n")
  }

  output
}

test "a long line wraps beside its lead" {
  var page = Page.new()
  page.section("Title", (edit inner) => inner.add("word ".repeat(16), lead: "TAG "))
  page.add_gap()
  expect page.printed() == "Title\n  TAG {"word ".repeat(14)}word\n      word\n\n"
}

test "a control character is never printed" {
  var page = Page.new()
  page.add("a\nb\x1b", lead: "\r")
  expect page.printed() == "\u{fffd}a\u{fffd}b\u{fffd}\n"
}

test "wrapping loses no word, however long" (lead_size: u8, sizes: List<u8>) {
  lead = "#".repeat(lead_size) + " "
  text = sizes.map(size => "é".repeat(size)).join(" ")
  var page = Page.new()
  page.add(text, lead: lead)
  expect page.printed().words().list() == (lead + text).words().list()
}
