// Lays text out in whole lines that fit a terminal.
import unicode/wrapping

const width = 78

// The lines of one reply.
pub type Page { pub readonly lines: List<Text> = [] }

pub fn Page.new() -> Page { Page {} }

pub fn Page.say(edit self, text: Str) { @item("", text) }

// A paragraph that hangs from a label, such as a line's number.
pub fn Page.item(edit self, label: Str, text: Str) {
  rows = wrapping.at_spaces(
    text.replace("\n", " "),
    F64(width - label.size),
    word => F64(word.char_count()),
  )
  for index, row in rows {
    @lines.push(if index == 0 { "{label}{row}" } else { "{" ".repeat(label.size)}{row}" })
  }
}

// A line that's laid out already.
pub fn Page.line(edit self, text: Str) { @lines.push(text) }

pub fn Page.gap(edit self) { @lines.push("") }

test "a long item hangs from its label" {
  var page = Page()
  page.item(" 1. ", "word ".repeat(16))
  expect page.lines == [" 1. {"word ".repeat(15).trim()}", "    word"]
}
