import ./logs { Diameter }

const cylinder = Section { from: 100, to: 300, butt: 200, top: 200 }

fn core(from: Centimeters, to: Centimeters, diameter: Diameter) -> Defect {
  Defect { from, to, shape: :core(diameter) }
}

fn wedge(from: Centimeters, to: Centimeters, start: Bearing, width: Angle) -> Defect {
  Defect { from, to, shape: :wedge(start, width) }
}

fn shell(from: Centimeters, to: Centimeters, diameter: Diameter) -> Defect {
  Defect { from, to, shape: :shell(diameter) }
}

fn spoils_share(defects: [Defect], numerator: Int, denominator: Int) -> Bool {
  spoiled_parts(defects, cylinder) * denominator
    == gross_wood(cylinder) * cylinder.length() * numerator
}

test "a defect is deducted only where it lies" {
  expect spoils_share([core(0, 400, 100)], 1, 4)
  expect spoils_share([core(0, 200, 100)], 1, 8)
  expect spoils_share([wedge(250, 400, 350, 90)], 1, 16)
  expect spoils_share([core(0, 100, 100), wedge(300, 400, 0, 90)], 0, 1)
}

test "wood spoiled by two defects is deducted once" {
  expect spoils_share([core(100, 300, 100), core(100, 300, 60)], 1, 4)
  expect spoils_share([core(100, 300, 100), wedge(100, 300, 0, 90)], 7, 16)
  expect spoils_share([wedge(100, 300, 330, 60), wedge(100, 300, 0, 60)], 1, 4)
  expect spoils_share([wedge(100, 250, 0, 90), wedge(150, 300, 0, 90)], 1, 4)
}

test "wedges that only touch are both deducted" {
  expect spoils_share([wedge(100, 300, 270, 90), wedge(100, 300, 0, 90)], 1, 2)
}

test "a core stops at the bark" {
  tapered = Section { from: 0, to: 10, butt: 200, top: 100 }

  // The slices' squared diameters run from 38,500 to 11,500, and the last four are under the
  // core's.
  squares = 6 * 150 * 150 + 20_500 + 17_500 + 14_500 + 11_500
  expect spoiled_parts([core(0, 10, 150)], tapered) == 2 * 360 * squares * tapered.length()
}

test "a shell takes the wood outside its diameter, where it lies" {
  expect spoils_share([shell(0, 400, 100)], 3, 4)
  expect spoils_share([shell(0, 200, 160)], 18, 100)
  expect spoils_share([shell(0, 400, each(200, 201))], 0, 1)
  expect spoils_share([shell(0, 100, 100), shell(300, 400, 100)], 0, 1)
}

test "wood that a shell shares with another defect is deducted once" {
  expect spoils_share([shell(100, 300, 100), shell(100, 300, 160)], 3, 4)
  expect spoils_share([shell(100, 250, 160), shell(200, 300, 100)], 111, 200)
  expect spoils_share([shell(100, 300, 160), wedge(100, 300, 0, 90)], 52, 100)
  expect spoils_share([shell(100, 300, 160), core(100, 300, 100)], 61, 100)
  expect spoils_share([shell(100, 300, 160), core(100, 300, each(160, 161, 200))], 1, 1)
}

test "a shell ends where the log tapers to its diameter" {
  (butt, top) = each((200, 100), (100, 200))
  tapered = Section { from: 0, to: 10, butt, top }

  // Only six of the slices' squared diameters are over the shell's.
  squares = 38_500 + 35_500 + 32_500 + 29_500 + 26_500 + 23_500 - 6 * 150 * 150
  expect spoiled_parts([shell(0, 10, 150)], tapered) == 2 * 360 * squares * tapered.length()
}

test "a shell and a core of the same diameter share out the wood" (
  section: Section,
  diameter: Diameter,
) {
  outside = spoiled_parts([shell(section.from, section.to, diameter)], section)
  inside = spoiled_parts([core(section.from, section.to, diameter)], section)
  expect outside + inside == i128(gross_wood(section)) * section.length()
}

test "the order of defects doesn't matter, and nor does recording them twice" (
  defects: List<Defect>,
  section: Section,
) {
  expect spoiled_parts(defects.reversed() + defects, section) == spoiled_parts(defects, section)
}

test "one more defect costs no more than it would alone, and gives nothing back" (
  defects: List<Defect>,
  extra: Defect,
  section: Section,
) {
  cost = spoiled_parts(defects + [extra], section) - spoiled_parts(defects, section)
  expect 0 <= cost <= spoiled_parts([extra], section)
}
