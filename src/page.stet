// Lays out prose for a terminal.
import unicode/wrapping

const width = 78

pub type Page { lines: List<Text> }

pub fn Page.new() -> Page { Page { lines: [] } }

// Adds a paragraph, after a blank line.
pub fn Page.say(edit self, text: Str) {
  @lines.push("")
  @item("", text)
}

// Adds text that hangs to the right of a label, directly below what came before.
pub fn Page.item(edit self, label: Str, text: Str) {
  for at, row in wrapping.at_spaces(text, F64(width - label.size), word => F64(word.size)) {
    @lines.push(if at == 0 { "{label}{row}" } else { " ".repeat(label.size) + row })
  }
}

pub fn Page.text(self) -> Text { @lines.join("\n") }

test "long text wraps under its label" {
  var page = Page.new()
  page.item("  1. ", "prunes ".repeat(12))
  expect page.text() == "  1. {"prunes ".repeat(9)}prunes\n     prunes prunes"
}
