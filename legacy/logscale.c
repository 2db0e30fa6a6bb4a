#include "logscale.h"

#define PI 3.14159265358979323846
#define TRIM_CM 10
#define LENGTH_STEP_CM 10
#define CULL_BELOW 0.5

static double cylinder(double diameter_cm, int length_cm) {
  return PI / 4 * diameter_cm * diameter_cm * length_cm / 1e6;
}

/* Each end is rounded, and then so is their mean. Halves go up both times. */
int scale_diameter(int butt_mm, int top_mm) {
  int butt_cm = (butt_mm + 5) / 10;
  int top_cm = (top_mm + 5) / 10;
  return (butt_cm + top_cm + 1) / 2;
}

double scale_gross(double diameter_cm, int length_cm) {
  if (length_cm < TRIM_CM) return 0;
  return cylinder(diameter_cm, (length_cm - TRIM_CM) / LENGTH_STEP_CM * LENGTH_STEP_CM);
}

/* Each flaw is taken off in full, wherever it lies and whatever else lies there. */
double scale_net(double diameter_cm, int length_cm, const struct flaw *flaws, size_t count) {
  double gross = scale_gross(diameter_cm, length_cm);
  double net = gross;

  for (size_t i = 0; i < count; i++) {
    if (flaws[i].kind == FLAW_CORE)
      net -= cylinder(flaws[i].size / 10.0, flaws[i].length_cm);
    else
      net -= cylinder(diameter_cm, flaws[i].length_cm) * (flaws[i].size / 360.0);
  }

  return net < gross * CULL_BELOW ? 0 : net;
}
