// Divides a log into sections and trim, and finds each section's diameters from the log's taper.
import ./handbook { Handbook }
import ./logs { Centimeters, Timber, max_diameter_mm }

// Rounding can take a diameter down to nothing, or up by less than a step.
pub type ScaledDiameter = Int where 0 <= it <= 2 * max_diameter_mm

pub data Section { from: Centimeters, to: Centimeters, butt: ScaledDiameter, top: ScaledDiameter }
  where from < to

pub fn Section.length(self) -> Int { @to - @from }

pub data Division { sections: List<Section>, trim: Centimeters }

// Follows an even taper between the measured ends, and rounds once, to the handbook's step.
pub fn diameter_at(book: Handbook, timber: Timber, position: Centimeters) -> ScaledDiameter {
  require position <= timber.length

  // Both sides are multiplied by the log's length, to keep them whole.
  spec exact = timber.butt * timber.length + (timber.top - timber.butt) * position
  spec step = book.diameter_step_mm * timber.length
  spec lost = exact - result * timber.length
  claim result % book.diameter_step_mm == 0
  claim match book.diameter_rounding {
    :down => 0 <= lost < step
    :half_up => -step <= 2 * lost < step
    :half_even => -step <= 2 * lost <= step
      and (-step < 2 * lost < step or (result / book.diameter_step_mm) % 2 == 0)
  }

  weighted = timber.butt * (timber.length - position) + timber.top * position
  steps = weighted.mul_div(1, timber.length * book.diameter_step_mm, book.diameter_rounding.mode)
    else panic("a quotient is no larger than what was divided")
  steps * book.diameter_step_mm
}

// Makes the fewest sections that the handbook allows, as equal as whole steps can be, with the
// longer ones at the butt. What's left at the top is trim.
pub fn divide(book: Handbook, timber: Timber) -> Division {
  // **It adds up.** The sections and the trim are the whole log.
  claim result.sections.sum(section => section.to - section.from) + result.trim == timber.length

  // The sections lie end to end from the butt, so no wood is in two of them.
  claim every at, section in result.sections {
    section.from == if at == 0 { 0 } else { result.sections[at - 1].to }
  }

  claim every section in result.sections { section.to - section.from <= book.max_section_cm }

  // Each section has the log's own taper.
  claim every section in result.sections {
    section.to <= timber.length
      and section.butt == diameter_at(book, timber, section.from)
      and section.top == diameter_at(book, timber, section.to)
  }

  // The crew loses the handbook's trim, and less than one step more.
  claim min(book.trim_cm, timber.length) <= result.trim < book.trim_cm + book.length_step_cm
  claim result.sections.is_empty() == (timber.length < book.trim_cm + book.length_step_cm)

  step = book.length_step_cm
  most_steps = book.max_section_cm / step
  var steps_left = max(timber.length - book.trim_cm, 0) / step
  var sections = List<Section>(), from: Centimeters = 0
  spec paid_length = steps_left * step
  while steps_left > 0 {
    invariant steps_left >= 0 and from + steps_left * step == paid_length

    sections_left = steps_left.ceil_div(most_steps)
    steps = steps_left.ceil_div(sections_left)
    prove 1 <= steps <= most_steps
    to = from + steps * step
    sections.push(Section {
      from,
      to,
      butt: diameter_at(book, timber, from),
      top: diameter_at(book, timber, to),
    })

    from = to
    steps_left -= steps
  }

  Division { sections, trim: timber.length - from }
}
