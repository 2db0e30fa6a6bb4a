// Reads a row's `defects` cell, such as `core 0-150cm 80mm; wedge 0-150cm 350-20deg`.
import unicode
import /src/logs { Angle, Bearing, Centimeters, Defect, Diameter, Shape, Timber, full_circle }
import ./bad_line { BadLine }

// A kind's name is the word that a defect begins with.
pub table Kind | example: Str {
  core         | "core 0-150cm 80mm"
  wedge        | "wedge 0-150cm 350-20deg"
  shell        | "shell 0-150cm 240mm"
}

type Problem = unreadable | backward | too_long | bad_diameter | bad_wedge

fn Problem.message(self, written: Str) -> Text {
  match self {
    :unreadable => "should look like {examples_for(written)}"
    :backward => "has to begin before it ends"
    :too_long => "runs past the end of the log"
    :bad_diameter => "has to be at least 1 mm wide, and no wider than the log"
    :bad_wedge => "needs two different bearings from 0 to 360, or 0-360 for a full circle"
  }
}

fn examples_for(written: Str) -> Text {
  if unicode.trim(written).lower_ascii().starts_with(Kind.shell.name) {
    "`{Kind.shell.example}`"
  } else {
    "`{Kind.core.example}` or `{Kind.wedge.example}`"
  }
}

pub fn bad_defect(line: Int, written: Str, message: Str) -> BadLine {
  BadLine { line, problem: "the defect `{written.trim()}` {message}" }
}

pub fn parse_defects(cell: Str, timber: Timber, line: Int) -> List<Defect> {
  claim if succeeds { are_written_as(result, cell.split(';').list()) }
  claim if succeeds {
    every defect in result { fits_in(timber, defect) }
  }

  var defects = List<Defect>()
  for written in cell.split(';') {
    if written.is_blank() { continue }
    defect = parse_defect(written, timber) catch e {
      fail bad_defect(line, written, e.message(written))
    }

    defects.push(defect)
  }

  defects
}

pub spec fn fits_in(timber: Timber, defect: Defect) -> Bool {
  defect.to <= timber.length and match defect.shape {
    :core(diameter) | :shell(diameter) => can_hold(timber, diameter)
    :wedge(_, _) => true
  }
}

// Either end may be the wider one.
spec fn can_hold(timber: Timber, diameter: Int) -> Bool {
  diameter >= 1 and (diameter <= timber.butt or diameter <= timber.top)
}

// There's a defect for each piece of a cell that isn't blank, in the same order.
pub spec fn are_written_as(defects: [Defect], pieces: [Str]) -> Bool {
  listed = pieces.filter(written => not written.is_blank())
  defects.size == listed.size
    and every at, defect in defects { is_written_shape(defect.shape, listed[at]) }
}

// The first word gives the kind, and the last gives a core's or a shell's diameter.
spec fn is_written_shape(shape: Shape, written: Str) -> Bool {
  [kind, _, size] = written.words().list() else return false
  millimeters = size.strip_suffix("mm")?.to_u64()
  match shape {
    :core(diameter) => kind == "core" and millimeters == u64(diameter)
    :wedge(_, _) => kind == "wedge"
    :shell(diameter) => kind == "shell" and millimeters == u64(diameter)
  }
}

fn parse_defect(text: Str, timber: Timber) -> Defect {
  // **A core is read as a core,** a shell as a shell and a wedge as a wedge.
  claim if succeeds { is_written_shape(result.shape, text) }

  [word, extent, size] = text.words().list() else fail Problem.unreadable
  kind = Kind.from_name(word) else fail Problem.unreadable
  shape = match kind {
    :core => Shape.core(parse_diameter(size, timber))
    :wedge => parse_wedge(size)
    :shell => Shape.shell(parse_diameter(size, timber))
  }

  (from, to) = parse_range(extent, "cm") else fail Problem.unreadable
  if from >= to { fail Problem.backward }
  if to > timber.length { fail Problem.too_long }
  Defect { from: Centimeters(from), to: Centimeters(to), shape }
}

fn parse_diameter(size: Str, timber: Timber) -> Diameter {
  // A core's or a shell's diameter that can be read is refused only if the log can't hold it.
  claim if size.strip_suffix("mm")?.to_u64() is some(written) and can_hold(timber, written) {
    succeeds and result == written
  } else {
    fails
  }

  digits = size.strip_suffix("mm") else fail Problem.unreadable
  diameter = digits.to_u64() else fail Problem.unreadable
  if diameter < 1 or diameter > max(timber.butt, timber.top) { fail Problem.bad_diameter }
  Diameter(diameter)
}

// A wedge runs clockwise from its first bearing to its second, so 350-20 is 30 degrees wide.
fn parse_wedge(size: Str) -> Shape {
  (start, end) = parse_range(size, "deg") else fail Problem.unreadable
  if start > full_circle or end > full_circle { fail Problem.bad_wedge }
  degrees = if start <= end { end - start } else { end + full_circle - start }
  width = Angle.of(degrees) else fail Problem.bad_wedge
  :wedge(Bearing(start % full_circle), width)
}

fn parse_range(text: Str, unit: Str) -> (u64, u64)? {
  (first, second) = (try text.strip_suffix(unit)).cut('-')
  (try first.to_u64(), try (try second).to_u64())
}
