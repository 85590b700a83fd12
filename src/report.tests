import ./contest { cross_check }
import ./helpers { cabrillo_log, log_of, minute_at }

fn sample_logs() -> List<Logbook> {
  [
    log_of("W2XYZ", [
      "12:01, 20m, K1ABC, 7, 1",
      "12:10, 40m, K1ABC, 8, 3",
      "12:20, 80m, K1ABC, 9, 4",
    ]),
    log_of("K1ABC", [
      "12:00, 20m, W2XYZ, 1, 7",
      "12:01, 20m, W2XYZ, 2, 7",
      "12:10, 40m, W2XYZ, 3,",
      "12:20, 80m, W2XYC, 4, 19",
      "12:30, 160m, W2XYZ, 5, 10",
      "12:35, 20, N3QQ, 6, 44",
      "12:40, 20m, G4AAA, 7, 102",
    ]),
  ]
}

test "a report explains each line of the log" {
  logs = sample_logs()
  expect entrant_report(logs[1], cross_check(logs, 5), 5) == """
    Report for K1ABC, with a tolerance of 5 minutes

    confirmed    1
    miscopied    2
    duplicated   1
    absent       1
    uncheckable  1
    unreadable   1

    line  time              band  call   sent  received  verdict
    2     2027-01-02 12:00  20m   W2XYZ  1     7         confirmed: line 2 of W2XYZ's log
    3     2027-01-02 12:01  20m   W2XYZ  2     7         duplicated: repeats line 2
    4     2027-01-02 12:10  40m   W2XYZ  3     (blank)   miscopied: the exchange was 8 (line 3 of W2XYZ's log)
    5     2027-01-02 12:20  80m   W2XYC  4     19        miscopied: the call was W2XYZ, and the exchange was 9 (line 4 of W2XYZ's log)
    6     2027-01-02 12:30  160m  W2XYZ  5     10        absent: W2XYZ's log has no entry for it
    8     2027-01-02 12:40  20m   G4AAA  7     102       uncheckable: no log from G4AAA

    Line 7 is unreadable: expected a band such as 20m or 70cm
      2027-01-02 12:35, 20, N3QQ, 6, 44

    """
}

test "only a Cabrillo log's report has a column for the mode" {
  logs = [
    cabrillo_log("K1ABC", [
      "QSO: CW 1200 1 W2XYZ 7",
      "QSO: FM 1201 2 N3QQ",
      "QSO: RY 1202 3 N3QQ 9",
    ]),
    log_of("W2XYZ", ["12:00, 20m, K1ABC, 7, 1"]),
  ]
  outcome = cross_check(logs, 5)
  expect not entrant_report(logs[1], outcome, 5).contains("mode")
  expect entrant_report(logs[0], outcome, 5).ends_with("""
    unreadable   0

    line  time              band  mode  call   sent  received  verdict
    3     2027-01-02 12:00  20m   CW    W2XYZ  1     7         confirmed: line 2 of W2XYZ's log
    4     2027-01-02 12:01  20m   PH    N3QQ   2     (blank)   uncheckable: no log from N3QQ
    5     2027-01-02 12:02  20m   DG    N3QQ   3     9         uncheckable: no log from N3QQ

    """)
}

test "the summary has a row for each entrant" {
  logs = sample_logs() + [log_of("N3QQ", [])]
  expect summary(logs, cross_check(logs, 5)) == """
    station  confirmed  miscopied  duplicated  absent  uncheckable  unreadable
    K1ABC    1          2          1           1       1            1
    N3QQ     0          0          0           0       0            0
    W2XYZ    3          0          0           0       0            0

    """
}

test "no log can put a control character in a report" {
  logs = [
    log_of("K1ABC", ["12:00, 20m, W2XYZ, 1, 7", "\u{1b}[2J"]),
    log_of("W2XYZ", ["12:00, 20m, K1ABC, \u{1b}[2J, 1"]),
  ]
  expect not entrant_report(logs[each(0, 1)], cross_check(logs, 5), 5).contains("\u{1b}")
}

test "a huge field doesn't widen the other rows" {
  logs = [log_of("K1ABC", ["12:00, 20m, {"W".repeat(1000)}, 1, 7", "12:01, 20m, N3QQ, 2, 8"])]
  expect entrant_report(logs[0], cross_check(logs, 5), 5).lines().count(line => line.size > 200)
    == 1
}

test "a report gives the period, and says which side of it an entry is on" {
  period = Period { start: minute_at("12:00"), end: minute_at("13:00") }
  log = cabrillo_log("K1ABC", [
    "QSO: CW 1159 1 N3QQ 7",
    "QSO: CW 1200 1 N3QQ 7",
    "QSO: CW 1301 1 N3QQ 7",
    "X-QSO: CW 1302 1 N3QQ 7",
  ]).for_period(period)
  expect entrant_report(log, cross_check([log], 5, period), 5) == """
    Report for K1ABC, with a tolerance of 5 minutes, from 2027-01-02 12:00, until 2027-01-02 13:00

    confirmed    0
    miscopied    0
    duplicated   0
    absent       0
    uncheckable  1
    unreadable   0
    unclaimed    1
    outside      2

    line  time              band  mode  call  sent  received  verdict
    3     2027-01-02 11:59  20m   CW    N3QQ  1     7         outside: before the start
    4     2027-01-02 12:00  20m   CW    N3QQ  1     7         uncheckable: no log from N3QQ
    5     2027-01-02 13:01  20m   CW    N3QQ  1     7         outside: after the end
    6     2027-01-02 13:02  20m   CW    N3QQ  1     7         unclaimed: not paired

    """
}
