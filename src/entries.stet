// The layout that tables and recipes share: a "key: value" on each line, and comments after #.
import unicode

pub data Entry { line: Int, key: Text, value: Text }

// Why a file is refused. There's no line if the mistake is something that the whole file lacks.
pub data Mistake { line: Int?, message: Text }

pub fn Entry.mistake(self, take message: Text) -> Mistake { Mistake { line: @line, message } }

pub fn parse(text: Str) -> List<Entry> {
  var entries = List<Entry>()
  for index, whole_line in lines_of(text) {
    line = index + 1
    spaced = with_ascii_spaces(whole_line)
    content = without_comment(spaced)
    if content.is_blank() { continue }
    (key, some(value)) = content.cut(':')
      else fail Mistake { line, message: "expected a name, a colon and a value" }
    entries.push(Entry { line, key: key_of(key), value: value.trim() })
  }

  entries
}

// A comment has to stop wherever an editor would end its line, or it would hide the next one.
fn lines_of(text: Str) -> List<Str> {
  text.lines().flat_map(line => unicode.split_where(line, is_line_break))
}

fn is_line_break(c: Char) -> Bool {
  c is '\r' | '\u{b}' | '\u{c}' | '\u{85}' | '\u{2028}' | '\u{2029}'
}

// Pasted text often has no-break spaces, which `words` and `trim` don't know.
fn with_ascii_spaces(line: Str) -> Text {
  unicode.split_where(line, c => c.is_space() and c != '\t').join(" ")
}

// Within a line, a comment's # has a space after it, so that a name like "Formula #130" stays
// whole.
fn without_comment(line: Str) -> Str {
  if line.trim_start().starts_with("#") { "" } else { line.cut_text("# ").0 }
}

// Names are printed in reports, so they mustn't be able to control the terminal.
pub fn check_name(entry: Entry, name: Str) {
  if name.is_empty() or name.chars.any(c => c.is_unsafe_to_print()) {
    fail entry.mistake("a name can't be blank, or hold a tab or another control character")
  }
}

// Names that differ only in capitals or spacing have the same key.
pub fn key_of(name: Str) -> Text { unicode.name_key(name.words().list().join(" ")) }

test "comments, blank lines, capitals and spacing are ignored" {
  expect parse("# A note\r\n\r\n  Sodium   Sulfite : 45 g  # anhydrous\r\n")
    == [Entry { line: 3, key: "sodium sulfite", value: "45 g" }]
}

expect parse("#note\nrecipe: Formula #130 # warm")[0].value == "Formula #130"
expect parse("a: 1\nmetol 3 g") fails Mistake { line: some(2), .. }
