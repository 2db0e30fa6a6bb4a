// How the comparisons write their numbers.
import unicode { Align }
import ./handbook { Percent }

pub fn signed<D: Decimal>(number: D) -> Text {
  if number.units > 0 { "+{number.text()}" } else { number.text() }
}

pub fn signed_percent(share: Percent?) -> Text {
  if share is some(percent) { "{signed(percent)}%" } else { "n/a" }
}

// The alignments for a label and then numbers.
pub fn columns(count: Size) -> List<Align> {
  List.filled_by(count, at => if at == 0 { Align.left } else { Align.right })
}

expect [Percent(1), Percent(0), Percent(-1)].map(percent => signed_percent(percent))
  == ["+1.00%", "0.00%", "-1.00%"]

expect signed_percent(none) == "n/a"
