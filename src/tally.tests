import unicode
import ./harvests { Felled, Harvest, csv_of, defect_text, entries_of }
import ./samples { named }
import ./tally/helpers { crew_header, header, joined_rows, noted_header, problem_in }

test "a tally is read as a spreadsheet or a person would write it" {
  text = "\u{feff}log, load,crew,length_cm,top_mm,butt_mm,defects\r\n7, T 1 ,Ann,410,260,300,\r\n,,,,,,\r\n"
  expect parse(text) == [
    Entry {
      load: named("T 1"),
      tag: named("7"),
      timber: Timber { length: 410, butt: 300, top: 260 },
    },
  ]
  expect parse(header).is_empty()
}

test "a tally reads back as it was written" (harvest: Harvest) {
  entries = entries_of(harvest)
  expect parse(csv_of(entries)) == entries
}

test "a bad row is reported with its line" {
  expect problem_in("") == "1: there's no column named load"
  expect problem_in(header.replace("defects", "defect")) == "1: there's no column named defects"
  expect problem_in("{header}A,1,410,0,260,") == "2: butt_mm: must be 1 to 20000"
  expect problem_in("{header}\nA, ,410,300,260,") == "3: log: can't be blank"
  expect problem_in("{header}A,1,410,300,260,\"") == "2: a quote isn't closed"
}

test "no log is paid for twice, though loads may reuse a tag" {
  rows = "{header}A,1,410,300,260,\nB,1,410,300,260,\n"
  expect parse(rows).size == 2
  expect problem_in("{rows}A ,1,500,300,260,") == "4: log 1 of load A is also on line 2"
}

test "a repeated log is refused, however its names were typed" {
  names = each(
    "José 1\u{a0},7",
    "José 1,\u{a0}7",
    "José\u{a0}1,7",
    "José 1,7\u{200e}",
    "\u{feff}José 1,7",
    "Jose\u{301} 1,7",
    "\"José 1\n\",7",
  )
  expect problem_in("{header}José 1,7,410,300,260,\n{names},410,300,260,")
    == "3: log 7 of load José 1 is also on line 2"
}

// The characters that show as a space, and those that don't show at all.
const spaces: List<Char> = chars_where(char => char.is_space())
const unseen: List<Char> = chars_where(char => unicode.is_default_ignorable(char))

fn chars_where(is_wanted: fn(Char) -> Bool) -> List<Char> {
  List.filled_by(0x10000, code => u32(code)).filter_map(code => Char.of(code)).filter(is_wanted)
}

// What a copy and paste can bring along with a name, without changing how it reads.
data Disguise { space: u8, mark: u8, is_padded: Bool, is_marked: Bool, splits_accents: Bool }

fn Disguise.cell(self, name: Str) -> Text {
  space = "{spaces[Int(@space) % spaces.size]}"
  mark = if @is_marked { "{unseen[Int(@mark) % unseen.size]}" } else { "" }
  padding = if @is_padded { space } else { "" }
  letters = if @splits_accents { unicode.nfd(name) } else { copy name }
  inside = letters.replace(" ", space).char_list().map(char => "{char}").join(mark)
  "\"{mark}{padding}{inside}{padding}{mark}\""
}

test "names are the same just when they read the same" (on_load: Disguise, on_tag: Disguise) {
  first = "{header}José 1,Å 7,410,300,260,\n"
  again = "{on_load.cell("José 1")},{on_tag.cell("Å 7")},410,300,260,"
  expect parse("{header}{again}") == parse(first)
  expect problem_in("{first}{again}") == "3: log Å 7 of load José 1 is also on line 2"

  for other in ["Jose 1", "José1"] {
    expect parse("{first}{on_load.cell(other)},{on_tag.cell("Å 7")},410,300,260,").size == 2
  }
}

test "a name of nothing but spaces and invisible characters is refused" (disguise: Disguise) {
  blank = disguise.cell(each("", " "))
  expect problem_in("{header}{blank},1,410,300,260,") == "2: load: can't be blank"
  expect problem_in("{header}A,{blank},410,300,260,") == "2: log: can't be blank"
}

// No two of these look alike. Each # is where a run of digits begins, so zeros can go there.
const stems: List<Text> = [
  "#0", "#7", "#70", "#11", "#101", "a", "a#0", "é#1-#20", "e#1-#20", "é#120", "οδος #1", "ёж#1",
]

type Zeros = Int where 0 <= it <= 25
data Spelling { capitals: u8, zeros: (Zeros, Zeros) }

fn Spelling.of(self, stem: Str) -> Text {
  var name = "", runs = 0
  for at, char in stem.char_list() {
    if char == '#' {
      name.add("0".repeat(if runs == 0 { @zeros.0 } else { @zeros.1 }))
      runs += 1
    } else {
      name.push_char(if ((@capitals >> at) & 1) == 1 { unicode.upper_char(char) } else { char })
    }
  }

  name
}

// The two rows are on lines 2 and 4, with another load's between them.
fn problem_with_rows(names: Str, other_names: Str) -> Text {
  problem_in("{header}{names},410,300,260,\nZ,1,410,300,260,\n{other_names},410,300,260,")
}

test "loads, or tags in a load, are refused just when they look alike" (
  first: Spelling,
  second: Spelling,
) {
  for stem in stems {
    for other_stem in stems {
      (one, other) = (first.of(stem), second.of(other_stem))
      (as_loads, as_tags) = if stem != other_stem {
        ("none", "none")
      } else if one == other {
        ("none", "4: log {one} of load T is also on line 2")
      } else {
        (
          "4: load {other} looks like load {one} on line 2",
          "4: log {other} of load T looks like log {one} on line 2",
        )
      }

      expect problem_with_rows("{one},1", "{other},2") == as_loads
      expect problem_with_rows("T,{one}", "T,{other}") == as_tags
      expect problem_with_rows("T,{one}", "U,{other}") == "none"
    }
  }
}

test "names look alike after they're tidied, and in any script" {
  (one, other) =
    each(("José 1", "JOSE\u{301}\u{a0}0\u{200b}01"), ("Straße", "STRASSE"), ("٧", "٠٧"))
  expect problem_with_rows("{one},1", "{other},1")
    == "4: load {named(other)} looks like load {one} on line 2"
}

test "a damaged tally is read or refused, without a panic" (position: u8, new_char: Ascii?) {
  var bytes = concat([header, "A,1,410,300,260,core 0-99cm 80mm; wedge 5-90cm 350-20deg\n"])
  at = Int(position) % bytes.size
  if new_char is some(char) { bytes[at] = char } else { bytes.truncate(at) }
  _ = problem_in(bytes.utf8_lossy())
}

test "each log keeps its own crew, however that was typed" (harvest: Harvest, disguise: Disguise) {
  entries = entries_of(harvest)
  is_wrapped = disguise.cell(" ").bytes.any(byte => byte is '\r' | '\n')  // So it has no comma.
  crews = ["José 1", if is_wrapped { "Ng Li" } else { "Ng, Li" }, "007"]
  var text = "{header.trim()}, crew\n"
  for at, row in csv_of(entries).lines()[1..] {
    text.add("{row},{disguise.cell(crews[at % 3])}\n,,\n")
  }

  expect parse_with_crews(text) == List.filled_by(entries.size, at => CrewEntry {
    crew: named(crews[at % 3]),
    entry: entries[at],
  })
}

test "a missing, blank or look-alike crew matters only when crews are needed" {
  (text, problem) = each(
    (header, "1: there's no column named crew"),
    ("{header}A,1,410,300,260,", "1: there's no column named crew"),
    ("{crew_header},A,1,410,300,260,", "2: crew: can't be blank"),
    ("{crew_header}\n\u{a0}\u{200b},A,1,410,300,260,", "3: crew: can't be blank"),
    (
      "{crew_header}Gang 7,A,1,410,300,260,\nWest,A,2,410,300,260,\ngang 07,B,1,410,300,260,",
      "4: crew gang 07 looks like crew Gang 7 on line 2",
    ),
  )
  expect problem_in(text, with_crews: true) == problem
  expect problem_in(text) == "none"
}

test "crews are refused just when they look alike" (first: Spelling, second: Spelling) {
  for stem in stems {
    for other_stem in stems {
      (one, other) = (first.of(stem), second.of(other_stem))
      expect problem_in(
        "{crew_header}{one},A,1,410,300,260,\n{other},B,1,410,300,260,",
        with_crews: true,
      )
        == if stem == other_stem and one != other {
          "3: crew {other} looks like crew {one} on line 2"
        } else {
          "none"
        }
    }
  }
}

test "every other rule of the tally holds when crews are read, and across crews" {
  rows = each(
    "East,T1,7,410,300,260,",
    "East,T1,07,410,300,260,",
    "East,t1,8,410,300,260,",
    "East,T1,8,410,300,260,core 0-411cm 5mm",
    "East,,,,,,",
    "core 0-10cm 5mm,T1,8,410,300,260,",
    "\",T1,8,410,300,260,\n\",T1,9,410,300,260,",
  )
  text = "{crew_header}West,T1,7,410,300,260,\n{rows}"
  expect problem_in(text).starts_with("3: ")
  expect problem_in(text, with_crews: true) == problem_in(text)
}

test "a row's faults are reported in one order, with its crew's last" {
  (row, problem) = each(
    ("west,t1,8,0,300,260,knot,core1cm", "the defect `core1cm` belongs"),
    ("west,t1,8,0,300,260,knot,", "length_cm: must be"),
    ("west,t1,8,410,300,260,knot,", "load t1 looks like"),
    ("west,T1,7,410,300,260,knot,", "log 7 of load T1 is also"),
    ("west,T1,8,410,300,260,knot,", "the defect `knot` should"),
    (",T1,8,410,300,260,knot,", "the defect `knot` should"),
    ("west,T1,8,410,300,260,,", "crew west looks like"),
  )
  text = "crew,{noted_header}West,T1,7,410,300,260,,\n{row}\nWest,T1,9,0,300,260,,"
  expect problem_in(text, with_crews: true).starts_with("3: {problem}")
}
