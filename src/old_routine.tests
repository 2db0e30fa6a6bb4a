// These tests call the real C, and pin down the faults that the comparison is meant to show.
import ./logs { Defect }
import ./samples { cylinder_with }

fn scale(timber: Timber) -> OldScale { OldRoutine.scale([timber])[0] }

fn paid_with(take defects: List<Defect>) -> Volume { scale(cylinder_with(defects)).paid }

test "a log is a cylinder at its mean diameter" {
  expect scale(Timber { length: 419, butt: 340, top: 260 }) == OldScale {
    paid: 0.2827,
    unrounded_paid: 0.2827,
    unrounded_gross: 0.2827,
    is_ever_culled: false,
  }
}

test "diameters are rounded twice" {
  // The true mean is 20.0 cm. The ends become 21 and 20, and their mean becomes 21.
  expect scale(Timber { length: 410, butt: 205, top: 195 }) == OldScale {
    paid: 0.1385,
    unrounded_paid: 0.1257,
    unrounded_gross: 0.1257,
    is_ever_culled: false,
  }
}

test "overlapping defects are subtracted separately" {
  core = Defect { from: 0, to: 400, shape: :core(100) }
  wedge = Defect { from: 0, to: 400, shape: :wedge(0, 90) }
  expect paid_with([core]) == 0.2513
  expect paid_with([core, core]) == 0.2199
  expect paid_with([core, wedge]) == 0.1806
}

test "a log is scaled as if it had no shells" (timber: Timber) {
  others = timber.defects.filter(defect => defect.shape is not :shell(_))
  burnt = [Defect { from: 0, to: timber.length, shape: :shell(1) }] + timber.defects
  expect scale(Timber { ..timber, defects: burnt }) == scale(Timber { ..timber, defects: others })
}

test "a log that's less than half sound is a cull" {
  expect paid_with([Defect { from: 0, to: 400, shape: :wedge(0, 180) }]) == 0.1414
  expect paid_with([Defect { from: 0, to: 400, shape: :wedge(0, 181) }]) == 0
}

test "the smallest and the largest logs are scaled" {
  expect OldRoutine.scale([]).is_empty()
  expect scale(Timber { length: 1, butt: 1, top: 1 }).paid == 0
  expect scale(Timber { length: 20_000, butt: 20_000, top: 20_000 }).paid == 62_800.4371
}

test "each log is scaled as if it were alone" (timbers: List<Timber>) {
  expect OldRoutine.scale(timbers) == timbers.map(timber => scale(timber))
}
