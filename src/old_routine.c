// The C side of old_routine.stet. It only converts values, and leaves the scaling to legacy/.
// files: legacy
// cc: -Ilegacy legacy/logscale.c -ffp-contract=off -lm
#include <math.h>
#include <stdbool.h>
#include "logscale.h"
#include "stet.h"

static Volume to_volume(double cubic_meters) {
  return (Volume){.units = llround(cubic_meters * 1e4)};
}

static struct flaw to_flaw(Defect defect) {
  int length_cm = defect.to - defect.from;
  if (defect.shape.kind == Shape_core) return (struct flaw){FLAW_CORE, length_cm, defect.shape.core};
  return (struct flaw){FLAW_WEDGE, length_cm, defect.shape.wedge.width};
}

// The routine returns 0 for a cull, but also for a log that it finds no wood in. It culls such a
// log only for a core, since a wedge is a share of nothing.
static bool is_cull(double diameter_cm, int length_cm, const struct flaw *flaws, size_t count) {
  if (scale_net(diameter_cm, length_cm, flaws, count) > 0) return false;
  if (scale_gross(diameter_cm, length_cm) > 0) return true;
  for (size_t i = 0; i < count; i++) {
    if (flaws[i].kind == FLAW_CORE) return true;
  }

  return false;
}

static OldScale scale_log(Timber timber) {
  size_t listed = timber.defects.size, count = 0;
  struct flaw *flaws = listed == 0 ? NULL : stet_allocate(listed * sizeof *flaws);
  for (size_t i = 0; i < listed; i++) {
    // The routine never knew of shells, so it's given the log without them.
    Defect defect = timber.defects.data[i];
    if (defect.shape.kind != Shape_shell) flaws[count++] = to_flaw(defect);
  }

  double rounded_cm = scale_diameter(timber.butt, timber.top);
  double exact_cm = (timber.butt + timber.top) / 20.0;
  return (OldScale){
    .paid = to_volume(scale_net(rounded_cm, timber.length, flaws, count)),
    .unrounded_paid = to_volume(scale_net(exact_cm, timber.length, flaws, count)),
    .unrounded_gross = to_volume(scale_gross(exact_cm, timber.length)),
    .is_ever_culled = is_cull(rounded_cm, timber.length, flaws, count)
      || is_cull(exact_cm, timber.length, flaws, count),
  };
}

static OldScaleList old_routine_scale(TimberList logs) {
  OldScaleList scales = {0};
  for (size_t i = 0; i < logs.size; i++) stet_push(&scales, scale_log(logs.data[i]));
  return scales;
}
