// Measures a section's wood, and the part of it that defects spoil.
//
// Everything here is a whole number. An area is in degrees times square millimeters of diameter,
// and wood is a length in centimeters times twice its mean area. For a whole section, that's
// Smalian's formula without its constant.
//
// Less than a section's length can hold a fraction of a unit of wood. So that's counted in parts,
// and a unit has as many parts as the section has centimeters.
part deduction_proofs

import ./logs { Angle, Bearing, Centimeters, Defect, full_circle }
import ./sections { Section }

// ## What's meant by spoiled
// Picture a section cut into cells: slices of 1 cm, sectors of 1 degree, and rings that each add
// 1 mm to the diameter, and are cut off at the bark. A cell is spoiled or it isn't, however many
// defects reach it.

// The parts in one degree of a slice. The area changes evenly from butt to top, and a slice has the
// area at its middle.
spec fn sector(section: Section, position: Int) -> Int {
  growth = section.top * section.top - section.butt * section.butt
  round_sector(section, section.butt) + growth * (2 * (position - section.from) + 1)
}

// The same, for a slice of a cylinder.
spec fn round_sector(section: Section, diameter: Int) -> Int {
  2 * (section.to - section.from) * diameter * diameter
}

spec fn sector_within(section: Section, position: Int, diameter: Int) -> Int {
  min(round_sector(section, diameter), sector(section, position))
}

spec fn is_in_wedge(start: Int, width: Int, bearing: Int) -> Bool {
  start <= bearing < start + width or bearing + 360 < start + width
}

spec fn spoils(defect: Defect, position: Int, bearing: Int, ring: Int) -> Bool {
  defect.from <= position < defect.to and match defect.shape {
    :core(diameter) => ring < diameter
    :wedge(start, width) => is_in_wedge(start, width, bearing)
    :shell(diameter) => ring >= diameter
  }
}

spec fn spoiled_in_sector(
  defects: [Defect],
  section: Section,
  position: Int,
  bearing: Int,
  diameter: Int,
) -> Int {
  if diameter <= 0 { return 0 }
  ring = diameter - 1
  is_spoiled = any defect in defects { spoils(defect, position, bearing, ring) }
  cell = sector_within(section, position, diameter) - sector_within(section, position, ring)
  spoiled_in_sector(defects, section, position, bearing, ring) + if is_spoiled { cell } else { 0 }
}

spec fn spoiled_in_slice(defects: [Defect], section: Section, position: Int) -> Int {
  widest = max(section.butt, section.top)
  range_list(0, 360).sum(bearing => spoiled_in_sector(defects, section, position, bearing, widest))
}

spec fn spoiled_before(defects: [Defect], section: Section, end: Int) -> Int {
  if end <= section.from { return 0 }
  spoiled_before(defects, section, end - 1) + spoiled_in_slice(defects, section, end - 1)
}

// The parts in one degree of the slices before `end`, out to the bark.
spec fn sectors_before(section: Section, end: Int) -> Int {
  if end <= section.from { return 0 }
  sectors_before(section, end - 1) + sector(section, end - 1)
}

pub spec fn spoiled_cells(defects: [Defect], section: Section) -> Int {
  spoiled_before(defects, section, section.to)
}

pub spec fn all_cells(section: Section) -> Int {
  (section.to - section.from) * 360 * (section.butt * section.butt + section.top * section.top)
}

// ## Working it out

pub fn gross_wood(section: Section) -> Int {
  claim result == all_cells(section)

  // The slices add up to just this volume.
  claim result * section.length() == 360 * sectors_before(section, section.to)

  proof sectors_add_up(section, section.to)
  section.length() * full_circle * (section.butt * section.butt + section.top * section.top)
}

// Goes along the section in stretches, within which no defect begins or ends.
pub fn spoiled_parts(defects: [Defect], section: Section) -> i128 {
  // **Only once.** The deduction is the cells that at least one defect reaches.
  claim result == spoiled_cells(defects, section)

  // No list of defects adds wood, or takes more than there is.
  claim 0 <= result <= all_cells(section) * section.length()

  // A section that no defect touches loses nothing.
  claim if defects.all(defect => defect.to <= section.from or defect.from >= section.to) {
    result == 0
  }

  var spoiled: i128 = 0, from = section.from
  while from < section.to {
    // The stretches so far have counted just the spoiled cells before `from`.
    invariant spoiled == spoiled_before(defects, section, from)

    to = end_of_stretch(defects, from, section.to)
    damage = damage_at(defects, from)
    proof stretch_is_uniform(defects, section, damage, from, to)
    spoiled += damage.parts(section, from, to)
    from = to
  }

  proof loss_is_bounded(defects, section, section.to)
  proof sectors_add_up(section, section.to)
  spoiled
}

fn end_of_stretch(defects: [Defect], from: Centimeters, limit: Centimeters) -> Centimeters {
  require from < limit
  claim from < result <= limit and is_stretch(defects, from, result)

  var end = limit
  for defect in defects {
    if from < defect.from { end = min(end, defect.from) }
    if from < defect.to { end = min(end, defect.to) }
  }

  end
}

// What a cut across the log would show: the widest core, the diameter inside the deepest shell, and
// how many degrees are split.
data Damage { core: Size, shell: Size?, split: Size } where split <= full_circle

fn damage_at(defects: [Defect], position: Centimeters) -> Damage {
  claim is_widest_core(defects, position, result.core)
  claim is_deepest_shell(defects, position, result.shell)
  claim result.split == split_degrees(defects, position, 360)

  var core: Size = 0, shell: Size? = none, is_split = [false; full_circle]
  for defect in defects {
    if position < defect.from or position >= defect.to { continue }
    match defect.shape {
      :core(diameter) => core = max(core, diameter)
      :wedge(start, width) => mark_wedge(edit is_split, start, width)
      :shell(diameter) => shell = min(shell else diameter, diameter)
    }
  }

  proof marks_are_counted(defects, position, is_split, 360)
  Damage { core, shell, split: is_split.count(degree => degree) }
}

fn mark_wedge(edit is_split: [Bool; full_circle], start: Bearing, width: Angle) {
  claim every bearing in 0..360 {
    is_split[bearing] == ((old is_split)[bearing] or is_in_wedge(start, width, bearing))
  }

  for turn in 0..width { is_split[(start + turn) % full_circle] = true }
}

// Split degrees are lost from pith to bark, so the core and the shell only count in the others.
fn Damage.parts(self, section: Section, from: Centimeters, to: Centimeters) -> i128 {
  require section.from <= from < to <= section.to
  claim result == damaged_parts(section, self, from, to)

  whole = wood_per_degree(section, from, to)
  var rotten = wood_within_per_degree(section, @core, from, to)
  if @shell is some(inside) {
    // A shell takes the wood outside its diameter, apart from any that the core has taken.
    rotten += whole - wood_within_per_degree(section, max(inside, @core), from, to)
  }

  i128(@split) * whole + i128(full_circle - @split) * rotten
}

// Since the area changes evenly, a stretch's mean area is the one at its middle.
fn wood_per_degree(section: Section, from: Centimeters, to: Centimeters) -> Int {
  require section.from <= from < to <= section.to
  claim result == sectors_before(section, to) - sectors_before(section, from)

  // A stretch is the slices before its end, less those before its start.
  proof sectors_add_up(section, from)
  proof sectors_add_up(section, to)
  (to - from) * (
    section.butt * section.butt * (2 * section.to - from - to)
      + section.top * section.top * (from + to - 2 * section.from)
  )
}

// The wood inside a cylinder around the pith, such as a core or what a shell leaves. If the
// cylinder meets the bark within the stretch, halving finds the place.
fn wood_within_per_degree(
  section: Section,
  diameter: Size,
  from: Centimeters,
  to: Centimeters,
) -> Int {
  require section.from <= from < to <= section.to
  claim result
    == sectors_within_before(section, diameter, to) - sectors_within_before(section, diameter, from)

  uncut = 2 * section.length() * diameter * diameter
  first = wood_per_degree(section, from, from + 1)
  last = wood_per_degree(section, to - 1, to)
  proof wood_within_is_uniform(section, diameter, from, to)
  if uncut <= min(first, last) { return (to - from) * uncut }
  if uncut >= max(first, last) { return wood_per_degree(section, from, to) }

  middle = (from + to) / 2
  wood_within_per_degree(section, diameter, from, middle)
    + wood_within_per_degree(section, diameter, middle, to)
}
