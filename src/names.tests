import ./tally { parse }
import ./tally/helpers { header, problem_in }

test "a repeated log is refused, however its names were typed" {
  names = each(
    "José 1\u{a0},7",
    "José 1,\u{a0}7",
    "José\u{a0}1,7",
    "José 1,7\u{200e}",
    "\u{feff}José 1,7",
    "Jose\u{301} 1,7",
    "\"José 1\n\",7",
  )
  expect problem_in("{header}José 1,7,410,300,260,\n{names},410,300,260,")
    == "3: log 7 of load José 1 is also on line 2"
}

// The characters that show as a space, and those that don't show at all.
const spaces: List<Char> = chars_where(char => char.is_space())
const unseen: List<Char> = chars_where(char => unicode.is_default_ignorable(char))

fn chars_where(is_wanted: fn(Char) -> Bool) -> List<Char> {
  List.filled_by(0x10000, code => u32(code)).filter_map(code => Char.of(code)).filter(is_wanted)
}

// What a copy and paste can bring along with a name, without changing how it reads.
pub data Disguise { space: u8, mark: u8, is_padded: Bool, is_marked: Bool, splits_accents: Bool }

pub fn Disguise.cell(self, name: Str) -> Text {
  space = "{spaces[Int(@space) % spaces.size]}"
  mark = if @is_marked { "{unseen[Int(@mark) % unseen.size]}" } else { "" }
  padding = if @is_padded { space } else { "" }
  letters = if @splits_accents { unicode.nfd(name) } else { copy name }
  inside = letters.replace(" ", space).char_list().map(char => "{char}").join(mark)
  "\"{mark}{padding}{inside}{padding}{mark}\""
}

test "names are the same just when they read the same" (on_load: Disguise, on_tag: Disguise) {
  first = "{header}José 1,Å 7,410,300,260,\n"
  again = "{on_load.cell("José 1")},{on_tag.cell("Å 7")},410,300,260,"
  expect parse("{header}{again}") == parse(first)
  expect problem_in("{first}{again}") == "3: log Å 7 of load José 1 is also on line 2"

  for other in ["Jose 1", "José1"] {
    expect parse("{first}{on_load.cell(other)},{on_tag.cell("Å 7")},410,300,260,").size == 2
  }
}

test "a name of nothing but spaces and invisible characters is refused" (disguise: Disguise) {
  blank = disguise.cell(each("", " "))
  expect problem_in("{header}{blank},1,410,300,260,") == "2: load: can't be blank"
  expect problem_in("{header}A,{blank},410,300,260,") == "2: log: can't be blank"
}

test "a name in ASCII is read as it would be with a space after it" (letters: List<Ascii>) {
  typed = letters.map(letter => "{Char(letter)}").join("")
  expect Name.read(typed) == Name.read("{typed} ")
}
