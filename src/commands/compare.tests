// What `compare` prints.
import server/scenarios
import /src/main { report, run_compare, tally_of }
import /src/samples { tally_csv }

with scenarios

test "compare sets each load beside the old routine's total" {
  expected = """
    Load   Logs  Book m³  Old m³  Old - book         %  Rounding    Taper  Defects
    North     2   0.5531  0.5640     +0.0109    +1.97%   +0.0142  -0.0037  +0.0004
    South     3   0.1649  0.0000     -0.1649  -100.00%    0.0000   0.0000  -0.1649
    Total     5   0.7180  0.5640     -0.1540   -21.45%   +0.0142  -0.0037  -0.1645

    A plus means that the old routine paid more. The last three columns split the
    difference by cause, in m³. Taper includes trim, and Defects includes rejections.

    """
  expect run_compare(tally_csv) == report(expected)
}

test "compare shows nothing under Rounding for a log that the old routine culls" {
  rows = """
    A,38,615,247,181,core 0-615cm 145mm; wedge 0-111cm 260-350deg
    B,1,410,254,234,core 0-400cm 171mm
    C,1,615,247,181,
    D,1,615,247,181,core 0-200cm 80mm
    """
  expected = """
    Load   Logs  Book m³  Old m³  Old - book         %  Rounding    Taper  Defects
    A         1   0.1121  0.1160     +0.0039    +3.48%    0.0000  -0.0036  +0.0075
    B         1   0.0953  0.0000     -0.0953  -100.00%    0.0000  -0.0002  -0.0951
    C         1   0.2194  0.2281     +0.0087    +3.97%   +0.0123  -0.0036   0.0000
    D         1   0.2093  0.2180     +0.0087    +4.16%   +0.0122  -0.0036  +0.0001
    Total     4   0.6361  0.5621     -0.0740   -11.63%   +0.0245  -0.0110  -0.0875

    A plus means that the old routine paid more. The last three columns split the
    difference by cause, in m³. Taper includes trim, and Defects includes rejections.

    """
  expect run_compare(tally_of(rows)) == report(expected)
}

test "compare shows what shells cost under Defects" {
  rows = """
    T1,1,410,305,285,shell 0-200cm 240mm
    T2,1,510,356,305,core 0-120cm 80mm; shell 300-510cm 280mm
    T3,1,410,305,285,shell 0-410cm 150mm
    """
  expected = """
    Load   Logs  Book m³  Old m³  Old - book        %  Rounding    Taper  Defects
    T1        1   0.2235  0.2827     +0.0592  +26.49%   +0.0093  -0.0011  +0.0510
    T2        1   0.3924  0.4479     +0.0555  +14.14%   +0.0250  -0.0039  +0.0344
    T3        1   0.0000  0.2827     +0.2827      n/a   +0.0093   0.0000  +0.2734
    Total     3   0.6159  1.0133     +0.3974  +64.52%   +0.0436  -0.0050  +0.3588

    A plus means that the old routine paid more. The last three columns split the
    difference by cause, in m³. Taper includes trim, and Defects includes rejections.

    """
  expect run_compare(tally_of(rows)) == report(expected)
}
