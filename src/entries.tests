// Everything that Unicode counts as the end of a line.
table Ending     | text: Str {
  lf             | "\n"
  cr_lf          | "\r\n"
  cr             | "\r"
  vertical_tab   | "\u{b}"
  form_feed      | "\u{c}"
  next_line      | "\u{85}"
  line_separator | "\u{2028}"
  paragraph      | "\u{2029}"
}

type Line = blank | comment | plain(u8) | commented(u8)

test "every line that's written is read, with its number, however the lines end" (
  lines: List<(Line, Ending)>,
) {
  var text = "", written = List<Entry>()
  for index, (line, ending) in lines {
    text += match line {
      :blank => " "
      :comment => "# salt: 1 g"
      :plain(grams) => "salt: {grams} g"
      :commented(grams) => "salt: {grams} g  # fine"
    }

    text += ending.text
    if line is :plain(grams) | :commented(grams) {
      written.push(Entry { line: index + 1, key: "salt", value: "{grams} g" })
    }
  }

  expect parse(text) == written
}
