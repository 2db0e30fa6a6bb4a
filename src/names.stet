// The name of a load, a log, a crew or a grade. It has one spelling, so that names which read the
// same are equal.
import unicode

// The field is private, so a name can only come from `read`.
pub type Name { spelling: Text }
  claim not @spelling.is_blank()

pub Name is Equal

pub Name is Shown {
  fn text(self) -> Text { @spelling }
}

pub Name is FromText {
  misfit = "can't be blank"

  // Drops invisible characters and the spaces at each end, puts one plain space between words, and
  // joins each accent to its letter.
  fn read(typed: Str) -> Name? {
    // Most names have nothing to tidy, and this saves three copies.
    if not typed.is_blank() and typed.bytes.all(byte => byte is '!'..='~') {
      return Name { spelling: typed }
    }

    var visible = ""
    for char in typed.chars {
      if not unicode.is_default_ignorable(char) { visible.push_char(char) }
    }

    spelling = unicode.nfc(unicode.words(visible).join(" "))
    if spelling.is_blank() { none } else { Name { spelling } }
  }
}

// Two names look alike if their keys are equal. A key has no capitals, and no zeros at the start of
// a run of digits, though a run that's all zeros keeps one.
pub fn Name.look_alike_key(self) -> Text {
  folded = unicode.name_key(@spelling)
  if folded.is_ascii() and not folded.has('0') { return folded }  // This saves a copy.

  var key = "", leading_zero: Char? = none, is_in_number = false
  for char in folded.chars {
    digit = unicode.digit_value(char)
    if digit == 0 and not is_in_number {
      leading_zero = char
      continue
    }

    is_in_number = digit is not none
    if leading_zero.take() is some(zero) and not is_in_number { key.push_char(zero) }
    key.push_char(char)
  }

  if leading_zero is some(zero) { key.push_char(zero) }
  key
}
