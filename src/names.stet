// The name of a load or a log. It has one spelling, so that names which read the same are equal.
import unicode

// The field is private, so a name can only come from `read`.
pub type Name { spelling: Text }

pub Name is Equal

pub Name is Shown {
  fn text(self) -> Text { @spelling }
}

pub Name is FromText {
  misfit = "can't be blank"

  // Drops invisible characters and the spaces at each end, puts one plain space between words, and
  // joins each accent to its letter.
  fn read(typed: Str) -> Name? {
    var visible = ""
    for char in typed.chars {
      if not unicode.is_default_ignorable(char) { visible.push_char(char) }
    }

    spelling = unicode.nfc(unicode.words(visible).join(" "))
    if spelling.is_empty() { none } else { Name { spelling } }
  }
}
