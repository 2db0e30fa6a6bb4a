import unicode
import /src/samples { named }
import /src/tally { parse }
import ./helpers { crew_header, header, problem_in }

test "no log is paid for twice, though loads may reuse a tag" {
  rows = "{header}A,1,410,300,260,\nB,1,410,300,260,\n"
  expect parse(rows).size == 2
  expect problem_in("{rows}A ,1,500,300,260,") == "4: log 1 of load A is also on line 2"
}

// No two of these look alike. Each # is where a run of digits begins, so zeros can go there.
const stems: List<Text> = [
  "#0", "#7", "#70", "#11", "#101", "a", "a#0", "é#1-#20", "e#1-#20", "é#120", "οδος #1", "ёж#1",
]

type Zeros = Int where 0 <= it <= 25
data Spelling { capitals: u8, zeros: (Zeros, Zeros) }

fn Spelling.of(self, stem: Str) -> Text {
  var name = "", runs = 0
  for at, char in stem.char_list() {
    if char == '#' {
      name.add("0".repeat(if runs == 0 { @zeros.0 } else { @zeros.1 }))
      runs += 1
    } else {
      name.push_char(if ((@capitals >> at) & 1) == 1 { unicode.upper_char(char) } else { char })
    }
  }

  name
}

// The two rows are on lines 2 and 4, with another load's between them.
fn problem_with_rows(names: Str, other_names: Str) -> Text {
  problem_in("{header}{names},410,300,260,\nZ,1,410,300,260,\n{other_names},410,300,260,")
}

test "loads, or tags in a load, are refused just when they look alike" (
  first: Spelling,
  second: Spelling,
) {
  for stem in stems {
    for other_stem in stems {
      (one, other) = (first.of(stem), second.of(other_stem))
      (as_loads, as_tags) = if stem != other_stem {
        ("none", "none")
      } else if one == other {
        ("none", "4: log {one} of load T is also on line 2")
      } else {
        (
          "4: load {other} looks like load {one} on line 2",
          "4: log {other} of load T looks like log {one} on line 2",
        )
      }

      expect problem_with_rows("{one},1", "{other},2") == as_loads
      expect problem_with_rows("T,{one}", "T,{other}") == as_tags
      expect problem_with_rows("T,{one}", "U,{other}") == "none"
    }
  }
}

test "names look alike after they're tidied, and in any script" {
  (one, other) =
    each(("José 1", "JOSE\u{301}\u{a0}0\u{200b}01"), ("Straße", "STRASSE"), ("٧", "٠٧"))
  expect problem_with_rows("{one},1", "{other},1")
    == "4: load {named(other)} looks like load {one} on line 2"
}

test "crews are refused just when they look alike" (first: Spelling, second: Spelling) {
  for stem in stems {
    for other_stem in stems {
      (one, other) = (first.of(stem), second.of(other_stem))
      expect problem_in(
        "{crew_header}{one},A,1,410,300,260,\n{other},B,1,410,300,260,",
        with_crews: true,
      )
        == if stem == other_stem and one != other {
          "3: crew {other} looks like crew {one} on line 2"
        } else {
          "none"
        }
    }
  }
}
