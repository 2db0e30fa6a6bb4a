// Compares the two methods' totals for each truckload.
import unicode
import ./comparison { Compared, ComparedTotals, total, totals_by }
import ./figures { signed, signed_percent }

pub fn report(compared: [Compared]) -> Text {
  var rows: List<List<Text>> = [
    ["Load", "Logs", "Book m³", "Old m³", "Old - book", "%", "Rounding", "Taper", "Defects"],
  ]
  for load, totals in totals_by(compared, entry => entry.load) {
    rows.push(row(load.text(), totals))
  }

  rows.push(row("Total", total(compared)))

  """
    {unicode.format_table(rows, figures.columns(rows[0].size))}
    A plus means that the old routine paid more. The last three columns split the
    difference by cause, in m³. Taper includes trim, and Defects includes rejections.

    """
}

fn row(label: Str, totals: ComparedTotals) -> List<Text> {
  [
    label,
    "{totals.logs}",
    "{totals.by_book}",
    "{totals.by_old}",
    signed(totals.difference()),
    signed_percent(totals.difference_percent()),
    signed(totals.rounding),
    signed(totals.taper),
    signed(totals.defects),
  ]
}
