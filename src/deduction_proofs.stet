// Why going by stretches gives the same answer as looking at every cell. The lemmas build up from
// one sector to a slice, and then to a stretch.
part of deductions

spec fn is_stretch(defects: [Defect], from: Int, to: Int) -> Bool {
  every defect in defects {
    not (from < defect.from < to) and not (from < defect.to < to)
  }
}

spec fn core_at(defect: Defect, position: Int) -> Int {
  if defect.from <= position < defect.to and defect.shape is :core(diameter) { diameter } else { 0 }
}

spec fn is_widest_core(defects: [Defect], position: Int, core: Int) -> Bool {
  (every defect in defects { core_at(defect, position) <= core })
    and (core == 0 or any defect in defects { core_at(defect, position) == core })
}

spec fn has_split(defects: [Defect], position: Int, bearing: Int) -> Bool {
  any defect in defects {
    defect.from <= position < defect.to
      and defect.shape is :wedge(start, width)
      and is_in_wedge(start, width, bearing)
  }
}

spec fn split_degrees(defects: [Defect], position: Int, degrees: Int) -> Int {
  if degrees <= 0 { return 0 }
  split_degrees(defects, position, degrees - 1) + Int(has_split(defects, position, degrees - 1))
}

spec fn damaged_area(core: Int, split: Int, degrees: Int, diameter: Int) -> Int {
  split * diameter * diameter + (degrees - split) * min(core, diameter) * min(core, diameter)
}

proof fn marks_are_counted(defects: [Defect], position: Int, marks: [Bool], degrees: Int) {
  require 0 <= degrees <= marks.size
  require every bearing in 0..degrees { marks[bearing] == has_split(defects, position, bearing) }
  claim marks[..degrees].count(mark => mark) == split_degrees(defects, position, degrees)

  if degrees > 0 { marks_are_counted(defects, position, marks, degrees - 1) }
}

proof fn sector_area(defects: [Defect], position: Int, core: Int, bearing: Int, diameter: Int) {
  require diameter >= 0 and is_widest_core(defects, position, core)
  claim spoiled_in_sector(defects, position, bearing, diameter)
    == if has_split(defects, position, bearing) or diameter <= core {
      diameter * diameter
    } else {
      core * core
    }

  if diameter > 0 { sector_area(defects, position, core, bearing, diameter - 1) }
}

proof fn slice_area(defects: [Defect], position: Int, core: Int, degrees: Int, diameter: Int) {
  require diameter >= 0 and degrees >= 0 and is_widest_core(defects, position, core)
  claim range_list(0, degrees)
      .sum(bearing => spoiled_in_sector(defects, position, bearing, diameter))
    == damaged_area(core, split_degrees(defects, position, degrees), degrees, diameter)

  if degrees > 0 {
    slice_area(defects, position, core, degrees - 1, diameter)
    sector_area(defects, position, core, degrees - 1, diameter)
  }
}

proof fn stretch_is_uniform(
  defects: [Defect],
  section: Section,
  damage: Damage,
  from: Int,
  to: Int,
) {
  require section.from <= from <= to and is_stretch(defects, from, to)
  require is_widest_core(defects, from, damage.core)
  require damage.split == split_degrees(defects, from, 360)
  claim spoiled_before(defects, section, to) - spoiled_before(defects, section, from)
    == (to - from) * (
      damaged_area(damage.core, damage.split, 360, section.butt)
        + damaged_area(damage.core, damage.split, 360, section.top)
    )

  if to > from {
    stretch_is_uniform(defects, section, damage, from, to - 1)
    slice_area(defects, to - 1, damage.core, 360, section.butt)
    slice_area(defects, to - 1, damage.core, 360, section.top)  // Likewise at the other end.
  }
}

spec fn is_clear(defects: [Defect], from: Int, to: Int) -> Bool {
  every defect in defects { defect.to <= from or defect.from >= to }
}

proof fn sector_is_bounded(defects: [Defect], position: Int, bearing: Int, diameter: Int) {
  require diameter >= 0
  claim 0
    <= spoiled_in_sector(defects, position, bearing, diameter)
    <= if is_clear(defects, position, position + 1) { 0 } else { diameter * diameter }

  if diameter > 0 { sector_is_bounded(defects, position, bearing, diameter - 1) }
}

proof fn slice_is_bounded(defects: [Defect], position: Int, diameter: Int) {
  require diameter >= 0

  spec most = if is_clear(defects, position, position + 1) { 0 } else { diameter * diameter }
  claim 0 <= spoiled_in_slice(defects, position, diameter) <= 360 * most

  prove every bearing in range_list(0, 360) {
    0 <= spoiled_in_sector(defects, position, bearing, diameter) <= most
  } by {
    sector_is_bounded(defects, position, bearing, diameter)
  }

  sum_bounds(
    range_list(0, 360),
    bearing => spoiled_in_sector(defects, position, bearing, diameter),
    0,
    most,
  )
}

proof fn loss_is_bounded(defects: [Defect], section: Section, end: Int) {
  require section.from <= end
  claim 0
    <= spoiled_before(defects, section, end)
    <= (end - section.from) * 360 * (section.butt * section.butt + section.top * section.top)
  claim if is_clear(defects, section.from, end) { spoiled_before(defects, section, end) == 0 }

  if end > section.from {
    loss_is_bounded(defects, section, end - 1)
    slice_is_bounded(defects, end - 1, section.butt)
    slice_is_bounded(defects, end - 1, section.top)  // Likewise at the other end.
  }
}
