// What the tests of reading a tally share.
import /src/tally { parse, parse_with_crews }

pub const header = "load,log,length_cm,butt_mm,top_mm,defects\n"
pub const noted_header = "load,log,length_cm,butt_mm,top_mm,defects,notes\n"
pub const crew_header = "crew,load,log,length_cm,butt_mm,top_mm,defects\n"

pub const joined_rows = "a cell has both a line break and a comma: write out any ditto marks, "
  + "or take the commas or the line breaks out of that cell"

// Returns the line and the problem for which a tally is refused, or "none".
pub fn problem_in(text: Str, with_crews: Bool = false) -> Text {
  {
    if with_crews { _ = parse_with_crews(text) } else { _ = parse(text) }
  } catch e {
    return "{e.line}: {e.problem}"
  }

  "none"
}
