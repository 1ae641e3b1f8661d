// How a name from the input comes out in a report.
import printf
import unicode

// A name can't add a line to the report, or move the cursor. The marks that Hebrew and Arabic text
// often has are left out, as they are in the report's tables.
pub fn as_printed(name: Str) -> Text {
  printf.replace_control_chars(without(name, char => char is '\u{61c}' | '\u{200e}' | '\u{200f}'))
}

// Two names have the same *look* if they're printed alike apart from invisible characters, the kind
// and amount of space, and how an accent was typed. Case counts, and so does the alphabet: a Latin
// a and a Cyrillic one are different.
pub fn look(name: Str) -> Text {
  visible = without(as_printed(name), unicode.is_default_ignorable)
  unicode.nfc(unicode.words(visible).join(" "))
}

// A quick test for most of the names that are their own look.
pub fn is_plain(name: Str) -> Bool {
  var previous: u8 = ' '
  for byte in name.bytes {
    if byte is not ' '..='~' or (byte == ' ' and previous == ' ') { return false }
    previous = byte
  }

  previous != ' '
}

fn without(text: Str, is_left_out: fn(Char) -> Bool) -> Text {
  var kept = ""
  for char in text.chars {
    if not is_left_out(char) { kept.push_char(char) }
  }

  kept
}

test "a name is printed the same in a sentence and in a table" (before: Text, after: Text) {
  name = "[{before}{each("", "\t", "\u{61c}", "\u{200e}", "\u{200f}", "\u{202e}")}{after}]"
  expect unicode.format_table([[name]], []) == "{as_printed(name)}\n"
}

test "a plain name is its own look" (text: Text) {
  name = each("", " ", "a", "a ") + text + each("", " ", " a", "\u{7f}")
  if is_plain(name) { expect look(name) == name }
  expect is_plain("St. John's Wood")
}
