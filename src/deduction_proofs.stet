// Why going by stretches gives the same answer as looking at every cell. The lemmas build up from
// one sector to a slice, and then to a stretch.
part of deductions

spec fn is_stretch(defects: [Defect], from: Int, to: Int) -> Bool {
  every defect in defects {
    not (from < defect.from < to) and not (from < defect.to < to)
  }
}

spec fn core_at(defect: Defect, position: Int) -> Int {
  if defect.from <= position < defect.to and defect.shape is :core(diameter) { diameter } else { 0 }
}

spec fn is_widest_core(defects: [Defect], position: Int, core: Int) -> Bool {
  (every defect in defects { core_at(defect, position) <= core })
    and (core == 0 or any defect in defects { core_at(defect, position) == core })
}

spec fn shell_at(defect: Defect, position: Int) -> Int? {
  if defect.from <= position < defect.to and defect.shape is :shell(diameter) {
    diameter
  } else {
    none
  }
}

spec fn is_deepest_shell(defects: [Defect], position: Int, shell: Size?) -> Bool {
  if shell is some(inside) {
    (every defect in defects { (shell_at(defect, position) else inside) >= inside })
      and any defect in defects { shell_at(defect, position) == inside }
  } else {
    every defect in defects { shell_at(defect, position) is none }
  }
}

spec fn shows_rot(defects: [Defect], position: Int, damage: Damage) -> Bool {
  is_widest_core(defects, position, damage.core)
    and is_deepest_shell(defects, position, damage.shell)
}

spec fn has_split(defects: [Defect], position: Int, bearing: Int) -> Bool {
  any defect in defects {
    defect.from <= position < defect.to
      and defect.shape is :wedge(start, width)
      and is_in_wedge(start, width, bearing)
  }
}

spec fn split_degrees(defects: [Defect], position: Int, degrees: Int) -> Int {
  if degrees <= 0 { return 0 }
  split_degrees(defects, position, degrees - 1) + Int(has_split(defects, position, degrees - 1))
}

// The parts in one degree of the slices before `end`, out to a diameter.
spec fn sectors_within_before(section: Section, diameter: Int, end: Int) -> Int {
  if end <= section.from { return 0 }
  sectors_within_before(section, diameter, end - 1) + sector_within(section, end - 1, diameter)
}

// The parts that the core and the shell take from one degree of a slice, out to a diameter.
spec fn rot_within(section: Section, damage: Damage, position: Int, diameter: Int) -> Int {
  inner = sector_within(section, position, min(diameter, damage.core))
  inside = damage.shell else return inner
  inner
    + sector_within(section, position, diameter)
    - sector_within(section, position, min(diameter, max(inside, damage.core)))
}

spec fn rot_before(section: Section, damage: Damage, end: Int) -> Int {
  inner = sectors_within_before(section, damage.core, end)
  inside = damage.shell else return inner
  inner
    + sectors_before(section, end)
    - sectors_within_before(section, max(inside, damage.core), end)
}

spec fn damaged_parts(section: Section, damage: Damage, from: Int, to: Int) -> Int {
  damage.split * (sectors_before(section, to) - sectors_before(section, from))
    + (360 - damage.split) * (rot_before(section, damage, to) - rot_before(section, damage, from))
}

proof fn sectors_add_up(section: Section, end: Int) {
  require section.from <= end
  claim sectors_before(section, end)
    == (end - section.from) * (
      section.butt * section.butt * (2 * section.to - section.from - end)
        + section.top * section.top * (end - section.from)
    )

  if end > section.from { sectors_add_up(section, end - 1) }
}

proof fn sector_fits(section: Section, position: Int) {
  require section.from <= position < section.to
  claim 0 <= sector(section, position) <= round_sector(section, max(section.butt, section.top))
}

proof fn round_sector_grows(section: Section, inner: Int, outer: Int) {
  require 0 <= inner <= outer
  claim 0 <= round_sector(section, inner) <= round_sector(section, outer)
}

proof fn wood_within_is_uniform(section: Section, diameter: Int, from: Int, to: Int) {
  require section.from <= from < to

  spec uncut = round_sector(section, diameter)
  spec parts =
    sectors_within_before(section, diameter, to) - sectors_within_before(section, diameter, from)
  claim if uncut <= min(sector(section, from), sector(section, to - 1)) {
    parts == (to - from) * uncut
  }

  claim if uncut >= max(sector(section, from), sector(section, to - 1)) {
    parts == sectors_before(section, to) - sectors_before(section, from)
  }

  if to - 1 > from { wood_within_is_uniform(section, diameter, from, to - 1) }
}

proof fn marks_are_counted(defects: [Defect], position: Int, marks: [Bool], degrees: Int) {
  require 0 <= degrees <= marks.size
  require every bearing in 0..degrees { marks[bearing] == has_split(defects, position, bearing) }
  claim marks[..degrees].count(mark => mark) == split_degrees(defects, position, degrees)

  if degrees > 0 { marks_are_counted(defects, position, marks, degrees - 1) }
}

proof fn sector_area(
  defects: [Defect],
  section: Section,
  position: Int,
  damage: Damage,
  bearing: Int,
  diameter: Int,
) {
  require section.from <= position < section.to
  require diameter >= 0 and shows_rot(defects, position, damage)
  claim spoiled_in_sector(defects, section, position, bearing, diameter)
    == if has_split(defects, position, bearing) {
      sector_within(section, position, diameter)
    } else {
      rot_within(section, damage, position, diameter)
    }

  if diameter > 0 {
    sector_area(defects, section, position, damage, bearing, diameter - 1)
  }
}

proof fn slice_area(
  defects: [Defect],
  section: Section,
  position: Int,
  damage: Damage,
  degrees: Int,
) {
  require section.from <= position < section.to
  require degrees >= 0 and shows_rot(defects, position, damage)

  spec widest = max(section.butt, section.top)
  spec split = split_degrees(defects, position, degrees)
  claim range_list(0, degrees)
      .sum(bearing => spoiled_in_sector(defects, section, position, bearing, widest))
    == split * sector(section, position)
      + (degrees - split) * rot_within(section, damage, position, widest)

  if degrees > 0 {
    slice_area(defects, section, position, damage, degrees - 1)
    sector_area(defects, section, position, damage, degrees - 1, widest)
    sector_fits(section, position)
  }
}

proof fn rot_adds_up(section: Section, damage: Damage, position: Int) {
  require section.from <= position < section.to

  spec widest = max(section.butt, section.top)
  claim rot_before(section, damage, position + 1) - rot_before(section, damage, position)
    == rot_within(section, damage, position, widest)

  sector_fits(section, position)
  if widest <= damage.core { round_sector_grows(section, widest, damage.core) }
  if damage.shell is some(inside) and widest <= inside {
    round_sector_grows(section, widest, inside)
  }
}

proof fn splits_continue(defects: [Defect], from: Int, to: Int, degrees: Int) {
  require from < to and is_stretch(defects, from, to)
  claim split_degrees(defects, to - 1, degrees) == split_degrees(defects, from, degrees)

  if degrees > 0 { splits_continue(defects, from, to, degrees - 1) }
}

proof fn stretch_is_uniform(
  defects: [Defect],
  section: Section,
  damage: Damage,
  from: Int,
  to: Int,
) {
  require section.from <= from <= to <= section.to and is_stretch(defects, from, to)
  require shows_rot(defects, from, damage)
  require damage.split == split_degrees(defects, from, 360)
  claim spoiled_before(defects, section, to) - spoiled_before(defects, section, from)
    == damaged_parts(section, damage, from, to)

  if to > from {
    stretch_is_uniform(defects, section, damage, from, to - 1)
    splits_continue(defects, from, to, 360)
    slice_area(defects, section, to - 1, damage, 360)
    rot_adds_up(section, damage, to - 1)
  }
}

spec fn is_clear(defects: [Defect], from: Int, to: Int) -> Bool {
  every defect in defects { defect.to <= from or defect.from >= to }
}

proof fn sector_is_bounded(
  defects: [Defect],
  section: Section,
  position: Int,
  bearing: Int,
  diameter: Int,
) {
  require section.from <= position < section.to and diameter >= 0
  claim 0
    <= spoiled_in_sector(defects, section, position, bearing, diameter)
    <= if is_clear(defects, position, position + 1) {
      0
    } else {
      sector_within(section, position, diameter)
    }

  if diameter > 0 {
    sector_is_bounded(defects, section, position, bearing, diameter - 1)
  }
}

proof fn slice_is_bounded(defects: [Defect], section: Section, position: Int) {
  require section.from <= position < section.to

  spec widest = max(section.butt, section.top)
  spec most = if is_clear(defects, position, position + 1) { 0 } else { sector(section, position) }
  claim 0 <= spoiled_in_slice(defects, section, position) <= 360 * most

  prove every bearing in range_list(0, 360) {
    0 <= spoiled_in_sector(defects, section, position, bearing, widest) <= most
  } by {
    sector_is_bounded(defects, section, position, bearing, widest)
  }

  sum_bounds(
    range_list(0, 360),
    bearing => spoiled_in_sector(defects, section, position, bearing, widest),
    0,
    most,
  )
}

proof fn loss_is_bounded(defects: [Defect], section: Section, end: Int) {
  require section.from <= end <= section.to
  claim 0 <= spoiled_before(defects, section, end) <= 360 * sectors_before(section, end)
  claim if is_clear(defects, section.from, end) { spoiled_before(defects, section, end) == 0 }

  if end > section.from {
    loss_is_bounded(defects, section, end - 1)
    slice_is_bounded(defects, section, end - 1)
  }
}

// A cell that some defects spoil is still spoiled when there are more.
pub proof fn more_defects_spoil_more(fewer: [Defect], more: [Defect], section: Section) {
  require every defect in fewer { more.has(defect) }
  claim spoiled_cells(fewer, section) <= spoiled_cells(more, section)

  loss_grows(fewer, more, section, section.to)
}

proof fn loss_grows(fewer: [Defect], more: [Defect], section: Section, end: Int) {
  require every defect in fewer { more.has(defect) }
  claim spoiled_before(fewer, section, end) <= spoiled_before(more, section, end)

  if end > section.from {
    loss_grows(fewer, more, section, end - 1)
    slice_loss_grows(fewer, more, section, end - 1)
  }
}

proof fn slice_loss_grows(fewer: [Defect], more: [Defect], section: Section, position: Int) {
  require every defect in fewer { more.has(defect) }
  claim spoiled_in_slice(fewer, section, position) <= spoiled_in_slice(more, section, position)

  spec widest = max(section.butt, section.top)
  prove every bearing in range_list(0, 360) {
    spoiled_in_sector(fewer, section, position, bearing, widest)
      <= spoiled_in_sector(more, section, position, bearing, widest)
  } by {
    sector_loss_grows(fewer, more, section, position, bearing, widest)
  }
}

proof fn sector_loss_grows(
  fewer: [Defect],
  more: [Defect],
  section: Section,
  position: Int,
  bearing: Int,
  diameter: Int,
) {
  require every defect in fewer { more.has(defect) }
  claim spoiled_in_sector(fewer, section, position, bearing, diameter)
    <= spoiled_in_sector(more, section, position, bearing, diameter)

  if diameter > 0 {
    sector_loss_grows(fewer, more, section, position, bearing, diameter - 1)
  }
}
