// How a name from the input comes out in a report.
import printf
import unicode

// A name can't add a line to the report, or move the cursor.
pub fn as_printed(name: Str) -> Text { printf.replace_control_chars(name) }

// Two names have the same *look* if they're printed alike apart from invisible characters, the kind
// and amount of space, and how an accent was typed. Case counts, and so does the alphabet: a Latin
// a and a Cyrillic one are different.
pub fn look(name: Str) -> Text {
  var visible = ""
  for char in as_printed(name).chars {
    if not unicode.is_default_ignorable(char) { visible.push_char(char) }
  }

  unicode.nfc(unicode.words(visible).join(" "))
}

test "a name is printed the same in a sentence and in a table" (before: Text, after: Text) {
  name = "[{before}{each("", "\t", "\u{61c}", "\u{200e}", "\u{200f}", "\u{202e}")}{after}]"
  expect unicode.format_table([[name]], []) == "{as_printed(name)}\n"
}
