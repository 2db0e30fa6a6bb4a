// Two stray quotes, such as ditto marks, make one cell of all that lies between them. That's valid
// CSV, but it could hide a log.
import ./bad_line { BadLine }

const line_ends = ascii_set("\r\n")

// A cell that takes in another row's cells has both a line break and a comma.
pub fn check_is_one_row(cells: [Text], line: Int) {
  for at, cell in cells {
    if cell.find_in(line_ends) is none { continue }
    if cell.has(',') {
      fail BadLine {
        line,
        problem: "a cell has both a line break and a comma: write out any ditto marks, "
          + "or take the commas or the line breaks out of that cell",
      }
    }

    if could_join_two_logs(cells, at) {
      fail BadLine {
        line,
        problem: "a ditto mark seems to end this row, and another to begin the next: "
          + "write them out, or take the line breaks out of the cell between them",
      }
    }
  }
}

const cells_in_a_log = 5  // its load, its tag, its length and its two diameters

// A ditto mark that ends one row and another that begins the next have no comma between them. They
// make a cell whose first and last lines are blank, with a row's other cells on each side.
fn could_join_two_logs(cells: [Text], at: Size) -> Bool {
  lines = cells[at].split_in(line_ends)
  min(at + 1, cells.size - at) >= cells_in_a_log
    and lines[0].is_blank()
    and lines[lines.size - 1].is_blank()
}
