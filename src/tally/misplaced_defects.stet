// Refuses a defect outside the `defects` column, where it wouldn't be deducted. One that's written
// after a comma lands in the next column.
import csv
import unicode
import ./defect_cell { Kind, bad_defect }

pub fn check_no_misplaced_defect(reader: csv.Reader) {
  for at, cell in reader.row {
    if reader.names[at] != "defects" and looks_like_defect(cell) {
      fail bad_defect(reader.line, cell, "belongs in the defects column, with `;` between defects")
    }
  }
}

const kind_words: List<Text> = Kind.all.map(kind => "{kind.name}")

// Looks for a kind before a digit and a unit after one, anywhere, so that a badly written defect
// counts too.
fn looks_like_defect(cell: Str) -> Bool {
  // These two tests save reading most cells word by word.
  if cell.size < "core1cm".size { return false }
  text = cell.lower_ascii()
  if not kind_words.any(word => text.contains(word)) { return false }

  var has_kind = false, has_unit = false, previous = Token.other, rest = text[..]
  while first_token(rest) is some((token, after)) {
    rest = after
    if token is :space { continue }
    has_kind = has_kind or (previous is :kind and token is :digit)
    has_unit = has_unit or (previous is :digit and token is :unit)
    previous = token
  }

  has_kind and has_unit
}

type Token = kind | unit | digit | space | other

// Reads a whole run of letters, or else one character, and returns it with the text after it. The
// text is in lower case.
fn first_token(text: Str) -> (Token, Str)? {
  (first, size) = try text.decode_char(0)
  if first.is_space() { return (:space, text[size..]) }
  if unicode.is_digit(first) { return (:digit, text[size..]) }
  if not unicode.is_letter(first) { return (:other, text[size..]) }

  var end = size
  while text.decode_char(end) is some((char, width)) and unicode.is_letter(char) { end += width }
  word = text[..end]
  token: Token = if kind_words.has(word) {
    :kind
  } else if word is "cm" | "mm" | "deg" {
    :unit
  } else {
    :other
  }

  (token, text[end..])
}
