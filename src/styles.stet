// Draws pages and their tones. Every color goes with words that say the same.
import extra/term_ui as ui
import extra/tui { Run, Style }
import ./page { Page, Tone }

pub table style(tone: Tone) -> Style {
  :plain   => Style {}
  :heading => Style { bold: true }
  :muted   => Style { dim: true }
  :good    => Style { color: :green, bold: true }
  :caution => Style { color: :yellow }
  :danger  => Style { color: :red, bold: true }
}

pub fn run(text: Str, tone: Tone = :plain) -> Run { Run { text, style: style(tone) } }

pub fn scrolling_page(name: Str, page: Page) {
  ui.scroll_list(name, page.lines.size, at => {
    line = page.lines[at]
    ui.row(() => {
      ui.label(line.lead, style: style(line.tone), width: :fixed(tui.display_width(line.lead)))
      ui.text(line.text, style: style(line.tone), width: :fill)
    })
  })
}
