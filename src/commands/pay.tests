// What `pay` prints.
import server/scenarios
import /src/main { crew_tally_of, report, run_pay }
import /src/samples { rates_json }

with scenarios

test "pay prints a statement for each crew" {
  rows = """
    West,T2,1,610,255,211,
    East,T1,1,552,352,292,core 0-247cm 133mm
    West,T1,2,1155,419,297,
    East,T2,2,610,3000,250,
    East,T2,3,430,185,143,
    West,T2,4,794,383,281,
     West ,T2,5,610,400,340,
    West,T1,3,310,400,300,wedge 0-145cm 0-360deg
    East,T1,4,15,300,200,
    East,T1,5,310,100,79,
    """
  expected = """
    Crew West
    Load   Grade  Logs  Paid m³  Price  Amount
    T2     Saw       2   1.3330  18.50   24.66
    T2     Pulp      1   0.2592   9.25    2.40
    T1     Saw       1   1.1649  18.50   21.55
    Total            4   2.7571          48.61
    Rejected: log 3 of load T1, too defective

    Crew East
    Load   Grade  Logs  Paid m³  Price  Amount
    T2     Pulp      1   0.0894   9.25    0.83
    T1     Saw       1   0.4086  18.50    7.56
    Total            2   0.4980           8.39
    Held: log 2 of load T2, taper, 17.1053 m³
    Rejected: log 4 of load T1, too short
    Held: log 5 of load T1, no grade, 0.0193 m³

    To pay: 57.00 for 3.2551 m³, from 6 logs
    Held: 17.1246 m³, from 2 logs
    Rejected: 2 logs

    """
  expect run_pay(crew_tally_of(rows)) == report(expected)
}

test "pay --csv prints a row for each crew" {
  rows = """
    West,T2,1,610,255,211,
    "Ng, Li",T1,1,552,352,292,core 0-247cm 133mm
    West,T1,2,1155,419,297,
    "Ng, Li",T2,2,610,3000,250,
    "Ng, Li",T2,3,430,185,143,
    West,T2,4,794,383,281,
     West ,T2,5,610,400,340,
    West,T1,3,310,400,300,wedge 0-145cm 0-360deg
    "Ng, Li",T1,4,15,300,200,
    "Ng, Li",T1,5,310,100,79,
    North,T3,1,310,300,300,wedge 0-310cm 0-181deg
    """
  expected = """
    crew,paid_logs,paid_m3,amount,held_logs,held_m3,rejected_logs
    West,4,2.7571,48.61,0,0.0000,1
    "Ng, Li",2,0.4980,8.39,2,17.1246,1
    North,0,0.0000,0.00,0,0.0000,1

    """
  expect run_pay(crew_tally_of(rows), "--csv") == report(expected)
}

test "pay grades and holds logs exactly at the limits" {
  rows = """
    West,A,1,410,290,250,wedge 0-410cm 0-90deg
    West,B,1,409,290,250,
    West,C,1,410,249,290,
    West,D,1,410,290,250,wedge 0-410cm 0-90deg; core 0-1cm 1mm
    West,E,1,500,450,250,
    West,F,1,500,250,451,
    West,G,1,500,120,79,
    """
  expected = """
    Crew West
    Load   Grade  Logs  Paid m³  Price  Amount
    A      Saw       1   0.1722  18.50    3.19
    B      Pulp      1   0.2251   9.25    2.08
    C      Pulp      1   0.2263   9.25    2.09
    D      Pulp      1   0.1722   9.25    1.59
    E      Saw       1   0.4953  18.50    9.16
    Total            5   1.2911          18.11
    Held: log 1 of load F, taper, 0.4846 m³
    Held: log 1 of load G, no grade, 0.0394 m³

    To pay: 18.11 for 1.2911 m³, from 5 logs
    Held: 0.5240 m³, from 2 logs
    Rejected: 0 logs

    """
  expect run_pay(crew_tally_of(rows)) == report(expected)
}

test "a shell counts toward a log's grade" {
  rows = """
    West,T1,1,410,300,300,shell 0-200cm 240mm
    West,T1,2,410,300,300,shell 0-410cm 240mm
    West,T1,3,410,300,300,shell 0-410cm 200mm
    """
  expected = """
    Crew West
    Load   Grade  Logs  Paid m³  Price  Amount
    T1     Saw       1   0.2318  18.50    4.29
    T1     Pulp      1   0.1810   9.25    1.67
    Total            2   0.4128           5.96
    Rejected: log 3 of load T1, too defective

    To pay: 5.96 for 0.4128 m³, from 2 logs
    Held: 0.0000 m³, from 0 logs
    Rejected: 1 log

    """
  expect run_pay(crew_tally_of(rows)) == report(expected)
}

test "pay holds a log for its length, after rejection and before taper" {
  rows = """
    West,A,1,410,300,280,
    West,A,2,4100,300,280,
    West,A,3,1500,400,280,
    West,A,4,1501,400,280,
    East,A,5,1600,3000,280,
    East,A,6,4100,300,280,wedge 0-4100cm 0-270deg
    East,A,7,410,3000,280,
    """
  expected = """
    Crew West
    Load   Grade  Logs  Paid m³  Price  Amount
    A      Saw       2   1.6348  18.50   30.24
    Total            2   1.6348          30.24
    Held: log 2 of load A, length, 2.7037 m³
    Held: log 4 of load A, length, 1.3704 m³

    Crew East
    Load   Grade  Logs  Paid m³  Price  Amount
    Total            0   0.0000           0.00
    Held: log 5 of load A, length, 41.9560 m³
    Rejected: log 6 of load A, too defective
    Held: log 7 of load A, taper, 11.5644 m³

    To pay: 30.24 for 1.6348 m³, from 2 logs
    Held: 57.5945 m³, from 4 logs
    Rejected: 1 log

    """
  expect run_pay(crew_tally_of(rows)) == report(expected)
}

test "pay rounds each row once, and lists a crew with nothing paid" {
  rows = """
    West,A,1,310,200,180,
    West,A,2,310,210,190,
    West,A,3,310,232,200,
    East,A,4,19,300,300,
    """
  expected = """
    Crew West
    Load   Grade  Logs  Paid m³  Price  Amount
    A      Any       3   0.2913  50.00   14.57
    Total            3   0.2913          14.57

    Crew East
    Load   Grade  Logs  Paid m³  Price  Amount
    Total            0   0.0000           0.00
    Rejected: log 4 of load A, too short

    To pay: 14.57 for 0.2913 m³, from 3 logs
    Held: 0.0000 m³, from 0 logs
    Rejected: 1 log

    """
  rates = `{"max_taper_mm_per_m": 40, "grades": [{"name": "Any", "price": 50}]}`
  expect run_pay(crew_tally_of(rows), rates: rates) == report(expected)
}

test "pay prints its closing lines for a tally with no logs" {
  expected = """
    To pay: 0.00 for 0.0000 m³, from 0 logs
    Held: 0.0000 m³, from 0 logs
    Rejected: 0 logs

    """
  expect run_pay(crew_tally_of("")) == report(expected)
}

test "names in a statement can't send escapes to the terminal" {
  names = "\x1b[2J,\x1b[2J,\x1b[2J"
  rows = "{names}1,410,300,300,\n{names}2,410,3000,300,\n{names}3,15,300,300,"
  run = run_pay(crew_tally_of(rows), each("", "--csv"), rates_json.replace("Saw", `\u001b[2J`))
  expect run.exit_code == 0 and not run.stdout.contains("\x1b")
}
