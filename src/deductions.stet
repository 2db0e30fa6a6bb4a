// Measures a section's wood, and the part of it that defects spoil.
//
// Everything here is a whole number. An area is in degrees times square millimeters of diameter,
// and wood is a length in centimeters times the sum of a section's two end areas, which is
// Smalian's formula without its constant.
part deduction_proofs

import ./logs { Angle, Bearing, Centimeters, Defect, full_circle }
import ./sections { ScaledDiameter, Section }

// ## What's meant by spoiled
// Picture a section cut into cells: slices of 1 cm, sectors of 1 degree, and rings that each add
// 1 mm to the diameter. A cell is spoiled or it isn't, however many defects reach it.

spec fn is_in_wedge(start: Int, width: Int, bearing: Int) -> Bool {
  start <= bearing < start + width or bearing + 360 < start + width
}

spec fn spoils(defect: Defect, position: Int, bearing: Int, ring: Int) -> Bool {
  defect.from <= position < defect.to and match defect.shape {
    :core(diameter) => ring < diameter
    :wedge(start, width) => is_in_wedge(start, width, bearing)
  }
}

spec fn spoiled_in_sector(defects: [Defect], position: Int, bearing: Int, diameter: Int) -> Int {
  if diameter <= 0 { return 0 }
  ring = diameter - 1
  is_spoiled = any defect in defects { spoils(defect, position, bearing, ring) }
  cell = if is_spoiled { diameter * diameter - ring * ring } else { 0 }
  spoiled_in_sector(defects, position, bearing, ring) + cell
}

spec fn spoiled_in_slice(defects: [Defect], position: Int, diameter: Int) -> Int {
  range_list(0, 360).sum(bearing => spoiled_in_sector(defects, position, bearing, diameter))
}

spec fn spoiled_before(defects: [Defect], section: Section, end: Int) -> Int {
  if end <= section.from { return 0 }
  spoiled_before(defects, section, end - 1)
    + spoiled_in_slice(defects, end - 1, section.butt)
    + spoiled_in_slice(defects, end - 1, section.top)
}

pub spec fn spoiled_cells(defects: [Defect], section: Section) -> Int {
  spoiled_before(defects, section, section.to)
}

pub spec fn all_cells(section: Section) -> Int {
  (section.to - section.from) * 360 * (section.butt * section.butt + section.top * section.top)
}

// ## Working it out

pub fn gross_wood(section: Section) -> Int {
  claim result == all_cells(section)

  section.length() * full_circle * (section.butt * section.butt + section.top * section.top)
}

// Goes along the section in stretches, within which no defect begins or ends.
pub fn spoiled_wood(defects: [Defect], section: Section) -> Int {
  // **Only once.** The deduction is the cells that at least one defect reaches.
  claim result == spoiled_cells(defects, section)

  // No list of defects adds wood, or takes more than there is.
  claim 0 <= result <= all_cells(section)

  // A section that no defect touches loses nothing.
  claim if defects.all(defect => defect.to <= section.from or defect.from >= section.to) {
    result == 0
  }

  var spoiled = 0, from = section.from
  while from < section.to {
    // The stretches so far have counted just the spoiled cells before `from`.
    invariant spoiled == spoiled_before(defects, section, from)

    to = end_of_stretch(defects, from, section.to)
    damage = damage_at(defects, from)
    proof stretch_is_uniform(defects, section, damage, from, to)
    spoiled += (to - from) * (damage.area(section.butt) + damage.area(section.top))
    from = to
  }

  proof loss_is_bounded(defects, section, section.to)
  spoiled
}

fn end_of_stretch(defects: [Defect], from: Centimeters, limit: Centimeters) -> Centimeters {
  require from < limit
  claim from < result <= limit and is_stretch(defects, from, result)

  var end = limit
  for defect in defects {
    if from < defect.from { end = min(end, defect.from) }
    if from < defect.to { end = min(end, defect.to) }
  }

  end
}

// What a cut across the log would show: the widest core, and how many degrees are split.
data Damage { core: Size, split: Size } where split <= full_circle

fn damage_at(defects: [Defect], position: Centimeters) -> Damage {
  claim is_widest_core(defects, position, result.core)
  claim result.split == split_degrees(defects, position, 360)

  var core: Size = 0, is_split = [false; full_circle]
  for defect in defects {
    if position < defect.from or position >= defect.to { continue }
    match defect.shape {
      :core(diameter) => core = max(core, diameter)
      :wedge(start, width) => mark_wedge(edit is_split, start, width)
    }
  }

  proof marks_are_counted(defects, position, is_split, 360)
  Damage { core, split: is_split.count(degree => degree) }
}

fn mark_wedge(edit is_split: [Bool; full_circle], start: Bearing, width: Angle) {
  claim every bearing in 0..360 {
    is_split[bearing] == ((old is_split)[bearing] or is_in_wedge(start, width, bearing))
  }

  for turn in 0..width { is_split[(start + turn) % full_circle] = true }
}

// Split degrees are lost from pith to bark, so the core only counts in the others.
fn Damage.area(self, diameter: ScaledDiameter) -> Int {
  claim result == damaged_area(@core, @split, 360, diameter)

  core = min(@core, diameter)
  @split * diameter * diameter + (full_circle - @split) * core * core
}
