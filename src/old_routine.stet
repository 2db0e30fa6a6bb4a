// The company's old routine, which is the C in legacy/. old_routine.c answers the port.
import ./logs { Timber, Volume }

// The largest log that can be recorded holds about 63,000 cubic meters.
pub type OldVolume = Volume where 0 <= it <= 100_000

pub data OldScale {
  paid: OldVolume,

  // What the same routine gives when it's handed the exact mean diameter. These let a comparison
  // tell the effect of its rounding from its other differences.
  unrounded_paid: OldVolume,
  unrounded_gross: OldVolume,

  is_ever_culled: Bool,  // on the rounded diameter, on the exact one, or on both
}

pub port OldRoutine {
  scale(logs: [Timber]) readonly -> List<OldScale>
    guarded claim result.size == logs.size
}
