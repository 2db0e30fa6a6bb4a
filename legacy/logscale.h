/* The company's old log scale. It's kept, faults and all, to compare with the handbook. */
#ifndef LOGSCALE_H
#define LOGSCALE_H

#include <stddef.h>

enum flaw_kind { FLAW_CORE, FLAW_WEDGE };

struct flaw {
  enum flaw_kind kind;
  int length_cm;
  int size; /* a core's diameter in millimeters, or a wedge's angle in degrees */
};

/* The diameter that a log is scaled at, in whole centimeters. */
int scale_diameter(int butt_mm, int top_mm);

/* Cubic meters, before any deduction. */
double scale_gross(double diameter_cm, int length_cm);

/* Cubic meters to pay for, which is 0 for a cull. */
double scale_net(double diameter_cm, int length_cm, const struct flaw *flaws, size_t count);

#endif
