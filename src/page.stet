// Lays out prose for a terminal.
import unicode/wrapping

const width = 78

pub type Page { lines: List<Text> }

pub fn Page.new() -> Page { Page { lines: [] } }

// Adds a paragraph, after a blank line.
pub fn Page.say(edit self, text: Str) {
  @lines.push("")
  @item("", text)
}

// Adds somebody's own words, set off by a rule down the margin.
pub fn Page.quote(edit self, text: Str) {
  for row in wrap(text, width - 4) { @lines.push("  | {row}") }
}

// Adds text that hangs to the right of a label, directly below what came before.
pub fn Page.item(edit self, label: Str, text: Str) {
  for at, row in wrap(text, width - label.size) {
    @lines.push(if at == 0 { "{label}{row}" } else { " ".repeat(label.size) + row })
  }
}

fn wrap(text: Str, columns: Int) -> List<Text> {
  wrapping.at_spaces(text, F64(columns), word => F64(word.size))
}

pub fn Page.text(self) -> Text { @lines.join("\n") }

test "long text wraps under its label" {
  var page = Page.new()
  page.item("  1. ", "prunes ".repeat(12))
  expect page.text() == "  1. {"prunes ".repeat(9)}prunes\n     prunes prunes"
}
