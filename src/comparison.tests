import ./harvests { Truck }
import ./logs { Defect, Timber }
import ./samples { book, cylinder_with, entry_for, named }

fn totals_of(take timber: Timber) -> ComparedTotals { compare(book, [entry_for(timber)])[0].totals }

fn causes(take timber: Timber) -> (Volume, Volume, Volume) {
  totals = totals_of(timber)
  (totals.rounding, totals.taper, totals.defects)
}

test "the methods agree on a cylinder of whole centimeters with one defect" {
  expect causes(cylinder_with([Defect { from: 0, to: 400, shape: :core(100) }])) == (0, 0, 0)
}

test "each of the old routine's faults is put down to its own cause" {
  // It takes 20.6 cm for 21.
  expect causes(Timber { length: 410, butt: 206, top: 206 }) == (0.0052, 0, 0)

  // It takes a cone from 40 to 20.6 cm, which holds 0.2385, for a cylinder that holds 0.2121.
  expect causes(Timber { length: 310, butt: 400, top: 200 }) == (0, -0.0264, 0)

  // It takes a third off twice, and so culls a log that's two thirds sound.
  third = Defect { from: 0, to: 400, shape: :wedge(0, 120) }
  expect causes(cylinder_with([third, third])) == (0, 0, -0.1885)
}

test "the old routine misses a shell, and that's put down to Defects" {
  expect causes(cylinder_with([Defect { from: 0, to: 200, shape: :shell(240) }])) == (0, 0, 0.0509)
  expect causes(cylinder_with([Defect { from: 0, to: 400, shape: :shell(150) }])) == (0, 0, 0.2827)
}

test "a log that both methods reject shows no difference of any kind" {
  rotten = Defect { from: 0, to: 400, shape: :wedge(0, 300) }
  totals = totals_of(Timber { length: 410, butt: 405, top: 205, defects: [rotten] })
  expect totals == ComparedTotals { logs: 1 } and totals.difference_percent() is none
}

type SawlogDiameter = Int where 100 <= it <= 600
type SawlogLength = Int where 100 <= it <= 1300

// The core widens until it has taken the log past the cull, on both of its diameters. These logs
// are large enough that the old routine pays nothing only for a cull.
test "Rounding is what rounding does to the old pay, except for a cull" (
  length: SawlogLength,
  butt: SawlogDiameter,
  top: SawlogDiameter,
) {
  for diameter in 1..=max(butt, top) {
    rot = Defect { from: 0, to: length, shape: :core(diameter) }
    timber = Timber { length, butt, top, defects: [rot] }
    legacy = OldRoutine.scale([timber])[0]
    is_cull = legacy.paid == 0 or legacy.unrounded_paid == 0
    totals = totals_of(timber)
    expect totals.rounding == if is_cull { Volume(0) } else { legacy.paid - legacy.unrounded_paid }
    expect totals.by_old == legacy.paid
  }
}

test "a twig whose diameter rounds to nothing is a cull only if it has a core" {
  twig = Timber { length: 20_000, butt: 4, top: 4 }
  split = Defect { from: 0, to: 1, shape: :wedge(0, 1) }
  rot = Defect { from: 0, to: 1, shape: :core(1) }
  expect totals_of(twig).rounding == -0.0025
  expect totals_of(Timber { ..twig, defects: [split] }).rounding == -0.0025
  expect totals_of(Timber { ..twig, defects: [rot] }).rounding == 0
}

test "what the book pays doesn't depend on the old routine" (timber: Timber, answer: OldScale) {
  OldRoutine.scale.answer_next([answer])
  expect totals_of(timber).by_book == scale(book, timber).paid
}

test "each load's total is that of its own logs" (loaded: List<(Truck, Timber)>) {
  entries = loaded.map(((truck, timber)) => Entry { ..entry_for(timber), load: named(truck.name) })
  groups = totals_by(compare(book, entries), entry => entry.load)
  for truck in Truck.all {
    own = entries.filter(entry => entry.load == named(truck.name))
    expect (groups.get(named(truck.name)) else ComparedTotals {}) == total(compare(book, own))
  }
}
