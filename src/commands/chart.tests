// What `chart` prints.
import server/scenarios
import /src/main { report, run_chart, tally_of }
import /src/samples { tally_csv }

with scenarios

test "chart shows the difference by diameter and length" {
  expected = """
    How much more the old routine paid: Rounding alone is a percentage of its own
    unrounded pay, and Whole difference is a percentage of what the book pays

    Diameter  Logs           Rounding alone                  Whole difference
    20-30 cm     1  +10.18%            │██████████  +10.18%            │██
    30-40 cm     4   +0.33%            │▌           -28.16%      ▐█████│

    Length
    0-3 m        1      n/a                             n/a
    3-6 m        3  +10.18%            │██████████  -52.34%  ██████████│
    6-9 m        1   +0.33%            │▌            -0.44%            │

    Rounding alone  0-3 m    3-6 m   6-9 m
    20-30 cm            ·  +10.18%       ·
    30-40 cm          n/a      n/a  +0.33%

    Whole difference  0-3 m     3-6 m   6-9 m
    20-30 cm              ·   +10.18%       ·
    30-40 cm            n/a  -100.00%  -0.44%

    By diameter, the old rounding most favored 20-30 cm (1 log), at +10.18%.
    By length, the old rounding most favored 3-6 m (3 logs), at +10.18%.

    """
  expect run_chart(tally_csv, "--diameter-class 10 --length-class 300") == report(expected)
}

test "a log that a shell rejects doesn't turn the chart's finding" {
  rows = """
    A,1,410,205,195,
    A,2,410,305,295,
    A,3,410,305,295,shell 0-410cm 200mm
    """
  expected = """
    How much more the old routine paid: Rounding alone is a percentage of its own
    unrounded pay, and Whole difference is a percentage of what the book pays

    Diameter  Logs           Rounding alone                   Whole difference
    20-25 cm     1  +10.18%            │██████████   +10.18%            │█
    30-35 cm     2   +6.79%            │██████▌     +113.51%            │██████████

    Length
    4-6 m        3   +7.41%            │███████▌     +81.71%            │███████

    Rounding alone    4-6 m
    20-25 cm        +10.18%
    30-35 cm         +6.79%

    Whole difference     4-6 m
    20-25 cm           +10.18%
    30-35 cm          +113.51%

    By diameter, the old rounding most favored 20-25 cm (1 log), at +10.18%.
    By length, the old rounding most favored 4-6 m (3 logs), at +7.41%.

    """
  expect run_chart(tally_of(rows)) == report(expected)
}

test "the chart's Rounding alone leaves out culls, but not what the book rejects" {
  rows = """
    A,1,410,255,245,
    A,2,310,405,295,
    A,3,310,405,295,wedge 0-145cm 0-360deg
    A,4,310,405,295,wedge 0-310cm 0-270deg
    A,5,610,455,445,wedge 0-610cm 0-270deg
    """
  expected = """
    How much more the old routine paid: Rounding alone is a percentage of its own
    unrounded pay, and Whole difference is a percentage of what the book pays

    Diameter  Logs          Rounding alone                  Whole difference
    25-30 cm     1  +8.20%            │██████████   +7.71%            │█▌
    35-40 cm     3  +5.83%            │███████     +56.01%            │██████████
    45-50 cm     1     n/a                             n/a

    Length
    2-4 m        3  +5.83%            │███████     +56.01%            │██████████
    4-6 m        1  +8.20%            │██████████   +7.71%            │█▌
    6-8 m        1     n/a                             n/a

    Rounding alone   2-4 m   4-6 m  6-8 m
    25-30 cm             ·  +8.20%      ·
    35-40 cm        +5.83%       ·      ·
    45-50 cm             ·       ·    n/a

    Whole difference    2-4 m   4-6 m  6-8 m
    25-30 cm                ·  +7.71%      ·
    35-40 cm          +56.01%       ·      ·
    45-50 cm                ·       ·    n/a

    By diameter, the old rounding most favored 25-30 cm (1 log), at +8.20%.
    By length, the old rounding most favored 4-6 m (1 log), at +8.20%.

    """
  expect run_chart(tally_of(rows)) == report(expected)
}

const sample_tally: Str = embed "../../examples/tally.csv"

test "one log that the old routine would cull doesn't turn the sample's finding" {
  lines = run_chart(sample_tally).stdout.lines().map(line => "{line}")
  finding = lines.last() else panic("the chart is empty")
  expect finding.starts_with("By length, the old rounding most favored 10-12 m (")
  expect finding.ends_with("at +2.27%.")
  expect lines.first_where(line => line.starts_with("6-8 m"))?.words().get(3) == "+2.13%"
}

test "chart draws losses to the left, and leaves out classes with no logs" {
  rows = """
    A,1,410,1006,1006,
    A,2,810,1006,1006,
    A,3,160,400,204,
    A,4,260,204,204,
    """
  expected = """
    How much more the old routine paid: Rounding alone is a percentage of its own
    unrounded pay, and Whole difference is a percentage of what the book pays

    Diameter    Logs          Rounding alone           Whole difference
    20-30 cm       1  -3.92%  ██████████│      -3.92%         ███│
    30-40 cm       1  -1.30%        ▐███│     -12.90%  ██████████│
    100-110 cm     2  +0.80%            │██    +0.80%            │▌

    Length
    0-2.5 m        1  -1.30%        ▐███│     -12.90%  ██████████│
    2.5-5 m        2  +0.68%            │█▌    +0.68%            │▌
    7.5-10 m       1  +0.80%            │██    +0.80%            │▌

    Rounding alone  0-2.5 m  2.5-5 m  7.5-10 m
    20-30 cm              ·   -3.92%         ·
    30-40 cm         -1.30%        ·         ·
    100-110 cm            ·   +0.80%    +0.80%

    Whole difference  0-2.5 m  2.5-5 m  7.5-10 m
    20-30 cm                ·   -3.92%         ·
    30-40 cm          -12.90%        ·         ·
    100-110 cm              ·   +0.80%    +0.80%

    By diameter, the old rounding most favored 100-110 cm (2 logs), at +0.80%.
    By length, the old rounding most favored 7.5-10 m (1 log), at +0.80%.

    """
  expect run_chart(tally_of(rows), "--diameter-class 10 --length-class 250") == report(expected)
}

test "chart has nothing to compare if the old routine pays for no log" {
  rows = """
    A,1,15,300,300,
    A,2,410,300,300,wedge 0-400cm 0-120deg; wedge 0-400cm 30-150deg
    """
  expected = """
    How much more the old routine paid: Rounding alone is a percentage of its own
    unrounded pay, and Whole difference is a percentage of what the book pays

    Diameter  Logs       Rounding alone            Whole difference
    30-35 cm     2  n/a                  -100.00%  ██████████│

    Length
    0-2 m        1  n/a                       n/a
    4-6 m        1  n/a                  -100.00%  ██████████│

    Rounding alone  0-2 m  4-6 m
    30-35 cm          n/a    n/a

    Whole difference  0-2 m     4-6 m
    30-35 cm            n/a  -100.00%

    By diameter, there's nothing to compare.
    By length, there's nothing to compare.

    """
  expect run_chart(tally_of(rows)) == report(expected)
}
