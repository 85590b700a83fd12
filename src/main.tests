// These tests run the real main on a simulated machine. The rules for verdicts are in verdicts/.
import random
import server/scenarios { CommandResult, read_file, read_file_bytes, run_command, write_file }
import ./helpers { cabrillo_text, log_text }
import ./samples { crowded_contest }
import ./wording { expected_report, expected_summary, squeezed }

with scenarios

const usual_a = "CALLSIGN: K1ABC/P\n2027-01-02 12:00, 20m, W2XYZ, 599 001, 599 007\n"
const usual_b = "CALLSIGN: W2XYZ\n2027-01-02 12:04, 20m, K1ABC/P, 599 007, 599 001\n"
const readme: [u8] = embed "../README.md"
const example_logs = embed "../example/"

// Runs the scene on a machine that has these logs as logs/a, logs/b and so on.
fn with_logs(logs: [Str], scene: fn()) {
  names = ["logs/a", "logs/b", "logs/c"]
  files: List<(Str, [u8])> = List.filled_by(logs.size, at => (names[at], logs[at].bytes))
  scenarios.run(main, autostart: false, files: files, scene)
}

fn with_usual_logs(scene: fn()) { with_logs([usual_a, usual_b], scene) }

fn summary(rows: [Str]) -> Text { summary_with([], rows) }

fn summary_with(more_totals: [Str], rows: [Str]) -> Text {
  heading = "station  confirmed  miscopied  duplicated  absent  uncheckable  unreadable"
  more = more_totals.map(name => "  {name}").join("")
  "{heading}{more}\n" + rows.map(row => "{row}\n").join("")
}

fn report_has(name: Str, text: Str) -> Bool { read_file(name) is some(all) and all.contains(text) }

fn refusal(reasons: [Str]) -> CommandResult {
  lines = reasons.map(reason => "crosscheck: {reason}\n").join("")
  CommandResult { exit_code: 2, stderr: "{lines}crosscheck: no reports were written\n" }
}

// ---- A whole run ----

test "each entrant gets a report, and the judge a summary" {
  with_usual_logs(() => {
    expect run_command("logs out") == CommandResult {
      stdout: summary([
        "K1ABC/P  1          0          0           0       0            0",
        "W2XYZ    1          0          0           0       0            0",
      ]),
    }

    expect report_has("out/K1ABC_P.txt", "confirmed: line 2 of W2XYZ's log")
    expect report_has("out/W2XYZ.txt", "confirmed: line 2 of K1ABC/P's log")
  })
}

fn readme_shows(text: Str) -> Bool {
  as_code = text.lines().map(line => if line.is_empty() { "\n" } else { "    {line}\n" }).join("")
  not text.is_empty() and readme.contains("\n\n{as_code}\n")
}

test "the README's example runs as shown" {
  with_logs([], () => {
    for (name, contents) in example_logs { write_file("example/{name}", contents) }
    result = run_command("example tmp/reports --tolerance 3")
    expect result == CommandResult {
      stdout: summary([
        "G4AAA    2          0          0           0       0            0",
        "K1ABC    1          1          1           1       1            0",
        "W2XYZ    1          1          0           0       0            0",
      ]),
    }

    expect readme_shows(read_file("example/k1abc.log") else "")
    expect readme_shows(result.stdout)
    expect readme_shows(read_file("tmp/reports/K1ABC.txt") else "")
  })
}

// random_contests.tests checks these contests' verdicts. This checks that they reach the reports.
test "every line is in its owner's report once, whatever the files are called" (seed: u64) {
  var rng = random.new(seed)
  var contest = crowded_contest(edit rng), is_all_readable = true
  if each(false, true) { contest = contest.mixed(edit rng) }
  if each(false, true) { contest = contest.with_period(edit rng) }
  for edit lines in contest.lines {
    for _ in 0..rng.below(3) {
      extra = ["", "# a remark", "lost the log here"][rng.below(3)]
      lines.insert(rng.below(lines.size + 1), extra)
      if extra.starts_with("lost") { is_all_readable = false }
    }
  }

  outcome = cross_check(contest.logs(), contest.tolerance, contest.period)
  var arguments = "logs out -t {contest.tolerance} --exchange-words 1"
  if contest.period.start is some(start) { arguments.add(" --start '{format_minute(start)}'") }
  if contest.period.end is some(end) { arguments.add(" --end '{format_minute(end)}'") }
  var names: List<Text> = ["a", "B.log", "c.txt", "4"]
  rng.shuffle(edit names)
  with_logs([], () => {
    for entrant, name in names { write_file("logs/{name}", contest.text_of(entrant)) }
    result = run_command(arguments)
    expect result.exit_code == if is_all_readable { 0 } else { 1 }
    expect squeezed(result.stdout) == expected_summary(contest, outcome)
    for entrant, station in contest.entrants {
      saved = read_file("out/{station.replace("/", "_")}.txt") else ""
      expect squeezed(saved) == expected_report(contest, entrant, outcome)
    }
  })
}

// ---- The options ----

test "the tolerance is five minutes unless it's given" {
  with_usual_logs(() => {
    (time, verdict) = each(("12:05", "confirmed: "), ("12:06", "absent: "))
    write_file("logs/b", usual_b.replace("12:04", time))
    expect run_command("logs out").exit_code == 0
    expect report_has("out/W2XYZ.txt", verdict)
  })
}

test "a tolerance that's given includes its ends, and reaches across midnight" {
  k1abc = """
    CALLSIGN: K1ABC
    2027-01-02 23:58, 20m, W2XYZ, MA, NY
    2027-01-03 00:01, 20m, W2XYZ, MA, NY
    2027-01-03 01:00, 40m, W2XYZ, MA, NY
    """
  w2xyz = """
    CALLSIGN: W2XYZ
    2027-01-03 00:00, 20m, K1ABC, NY, MA
    2027-01-03 00:04, 20m, K1ABC, NY, MA
    2027-01-03 01:04, 40m, K1ABC, NY, MA
    """

  with_logs([k1abc, w2xyz], () => {
    expect run_command("logs out --tolerance 3") == CommandResult {
      stdout: summary([
        "K1ABC    2          0          0           1       0            0",
        "W2XYZ    2          0          0           1       0            0",
      ]),
    }
  })
}

test "a wrong folder or tolerance is refused" {
  with_usual_logs(() => {
    write_file("empty/.keep", "")
    expect run_command("empty out") == refusal(["the folder has no logs"])
    expect run_command("nowhere out") == refusal(["\"nowhere\": no such file or folder"])
    expect run_command("logs ./logs") == refusal(["the reports need a folder of their own"])
    expect run_command("logs out --tolerance={each("-1", "2.5", "9223372036854775807")}").exit_code
      == 2
  })
}

test "an exchange has at least one word, and plain logs ignore its length" {
  with_usual_logs(() => {
    expect run_command("logs out --exchange-words={each("0", "-1", "two")}").exit_code == 2
    expect run_command("logs out --exchange-words 1") == run_command("logs out")
  })
}

test "--start and --end give the period's first and last minutes" {
  k1abc = """
    CALLSIGN: K1ABC
    2027-01-02 11:59, 40m, W2XYZ, 599 1, 599 1
    2027-01-02 12:00, 20m, W2XYZ, 599 2, 599 2
    2027-01-03 11:59, 15m, W2XYZ, 599 3, 599 3
    2027-01-03 12:00, 10m, W2XYZ, 599 4, 599 4
    """
  w2xyz = """
    CALLSIGN: W2XYZ
    2027-01-02 11:59, 40m, K1ABC, 599 1, 599 1
    2027-01-02 12:00, 20m, K1ABC, 599 2, 599 2
    2027-01-03 11:59, 15m, K1ABC, 599 3, 599 3
    2027-01-03 12:00, 10m, K1ABC, 599 4, 599 4
    """

  with_logs([k1abc, w2xyz], () => {
    result = run_command("logs out --start '2027-01-02 12:00' --end '2027-01-03 11:59'")
    expect result.exit_code == 0
    expect result.stdout == summary_with(
      ["outside"],
      [
        "K1ABC    2          0          0           0       0            0           2",
        "W2XYZ    2          0          0           0       0            0           2",
      ],
    )
  })
}

test "a start that's later than the end is refused" {
  with_usual_logs(() => {
    result = run_command("logs out --start '2027-01-02 12:01' --end '2027-01-02 12:00'")
    expect result.exit_code == 2 and result.stdout == ""
    expect result.stderr.contains("--start is later than the end")
    expect read_file("out/W2XYZ.txt") is none
  })
}

test "a bad time is refused, by its option's name" {
  with_usual_logs(() => {
    option = each("--start", "--end")
    time = each("2027-02-30 12:00", "2027-01-02 24:00", "2027-01-02 1200", "2027-01-02", "")
    result = run_command("logs out {option} '{time}'")
    expect result.exit_code == 2 and result.stdout == ""
    expect result.stderr.lines()[0].contains(option)
    expect read_file("out/W2XYZ.txt") is none
  })
}

// ---- Reading the logs ----

test "a hidden file is skipped, and so is a log in a subfolder" {
  k1abc = log_text("K1ABC", ["12:00, 20m, W2XYZ, 599 1, 599 7", "13:00, 40m, G4AAA, 599 2, 599 1"])
  w2xyz = log_text("W2XYZ", ["12:00, 20m, K1ABC, 599 7, 599 1"])

  with_logs([k1abc, w2xyz], () => {
    write_file("logs/.notes", "Not a log\n")
    write_file("logs/late/g.log", log_text("G4AAA", ["13:00, 40m, K1ABC, 599 1, 599 2"]))
    expect run_command("logs logs/out") == CommandResult {
      stdout: summary([
        "K1ABC    1          0          0           0       1            0",
        "W2XYZ    1          0          0           0       0            0",
      ]),
    }
  })
}

test "entries after a lone CR are checked" {
  k1abc = "CALLSIGN: K1ABC\n# 20m run\r"
    + "2027-01-02 12:00, 20m, W2XYZ, 599 1, 599 1\r2027-01-02 12:05, 20m, G4AAA, 599 2, 599 1\r"
  w2xyz = log_text("W2XYZ", ["12:00, 20m, K1ABC, 599 1, 599 1"])

  with_logs([k1abc, w2xyz], () => {
    expect run_command("logs out") == CommandResult {
      stdout: summary([
        "K1ABC    1          0          0           0       1            0",
        "W2XYZ    1          0          0           0       0            0",
      ]),
    }
  })
}

test "a lone CR and a CR LF each count as one line end" {
  k1abc = "CALLSIGN: K1ABC\r\r\n2027-01-02 12:00, 20m, W2XYZ, 599 1, 599 1\rjunk\r"
  w2xyz = "CALLSIGN: W2XYZ\r2027-01-02 12:00, 20m, K1ABC, 599 1, 599 1\r"

  with_logs([k1abc, w2xyz], () => {
    expect run_command("logs out") == CommandResult {
      exit_code: 1,
      stdout: summary([
        "K1ABC    1          0          0           0       0            1",
        "W2XYZ    1          0          0           0       0            0",
      ]),
      stderr: "crosscheck: a:4: expected five fields: time, band, call, sent, received\n",
    }
  })
}

test "a CALLSIGN line may be commented out" {
  k1abc = "# CALLSIGN: K1OLD\n" + log_text("K1ABC", ["12:00, 20m, W2XYZ, 599 1, 599 1"])
  w2xyz = log_text("W2XYZ", ["12:00, 20m, K1ABC, 599 1, 599 1"])

  with_logs([k1abc, w2xyz], () => {
    expect run_command("logs out") == CommandResult {
      stdout: summary([
        "K1ABC    1          0          0           0       0            0",
        "W2XYZ    1          0          0           0       0            0",
      ]),
    }
  })
}

test "Cabrillo logs are read as they come, alongside plain ones" {
  k1abc = """
    START-OF-LOG: 3.0
    CONTEST: CQ-WPX-CW
    CALLSIGN: K1ABC
    CATEGORY-TRANSMITTER: TWO
    ADDRESS: 1 Main St, Boston, MA
    SOAPBOX: my old callsign: K1OLD
    QSO: 14025 CW 2027-01-02 1200 K1ABC         599 0001  W2XYZ         599 0007  0
    QSO:  7010 CW 2027-01-02 1210 K1ABC         599 0002  G4AAA         599 0001  1
    QSO: 21030 CW 2027-01-02 1220 K1ABC         599 0003  JA1QQ         599 0120  0
    END-OF-LOG:
    """.replace("\n", "\r\n")
  w2xyz = """
    # sent by mail
    start-of-log: 2.0
    qso:\t14026.5\tcw\t2027-01-02\t1202\tw2xyz\t599\t7\tk1abd\t599\t1
    callsign: w2xyz
    """
  g4aaa = log_text("G4AAA", ["12:09, 40m, K1ABC, 599 1, 599 2"])

  with_logs([k1abc, w2xyz, g4aaa], () => {
    result = run_command("logs out")
    expect result.exit_code == 0
    expect result.stdout == summary([
      "G4AAA    1          0          0           0       0            0",
      "K1ABC    2          0          0           0       1            0",
      "W2XYZ    0          1          0           0       0            0",
    ])
  })
}

test "too much or too little received costs only the one who copied it" {
  k1abc = cabrillo_text("K1ABC", [
    "QSO: 1830 CW 2027-01-02 1000 K1ABC 599 1 W2XYZ 599 11",
    "QSO: 3520 CW 2027-01-02 1100 K1ABC 599 2 W2XYZ 599 12",
    "QSO: 7020 CW 2027-01-02 1200 K1ABC 599 3 W2XYZ 599 13",
    "QSO: 14020 CW 2027-01-02 1300 K1ABC 599 4 W2XYZ 599 14",
    "QSO: 21020 CW 2027-01-02 1400 K1ABC 599 5 W2XYZ 599 15",
    "QSO: 28020 CW 2027-01-02 1500 K1ABC 599 6 W2XYZ 599 16",
  ])
  w2xyz = cabrillo_text("W2XYZ", [
    "QSO: 1830 CW 2027-01-02 1000 W2XYZ 599 11 K1ABC",
    "QSO: 3520 CW 2027-01-02 1100 W2XYZ 599 12 K1ABC 599",
    "QSO: 7020 CW 2027-01-02 1200 W2XYZ 599 13 K1ABC 599 3 2",
    "QSO: 14020 CW 2027-01-02 1300 W2XYZ 599 14 K1ABC 599 4 1",
    "QSO: 21020 CW 2027-01-02 1400 W2XYZ 599 15 K1ABC 599 5 0 1",
    "QSO: 28020 CW 2027-01-02 1500 W2XYZ 599 16",
  ])

  with_logs([k1abc, w2xyz], () => {
    result = run_command("logs out")
    expect result.exit_code == 1
    expect result.stdout == summary([
      "K1ABC    5          0          0           1       0            0",
      "W2XYZ    1          4          0           0       0            1",
    ])
    expect result.stderr.contains("crosscheck: b:8: expected a frequency, mode, date")
  })
}

test "one entry with the station as its own call is enough, and an empty log needs none" {
  k1abc = cabrillo_text("K1ABC", [
    "QSO: 14025 CW 2027-01-02 1200 K1ABC/P 599 1 W2XYZ 599 7",
    "X-QSO: 7025 CW 2027-01-02 1300 k1abc 599 2 W2XYZ 599 8",
  ])
  w2xyz = log_text("W2XYZ", ["12:00, 20m, K1ABC, 599 7, 599 1", "13:00, 40m, K1ABC, 599 8, 599 2"])
  g4aaa = cabrillo_text("G4AAA", [])

  with_logs([k1abc, w2xyz, g4aaa], () => {
    result = run_command("logs out")
    expect result.exit_code == 0
    expect result.stdout == summary_with(
      ["unclaimed"],
      [
        "G4AAA    0          0          0           0       0            0           0",
        "K1ABC    1          0          0           0       0            0           1",
        "W2XYZ    2          0          0           0       0            0           0",
      ],
    )
  })
}

// ---- Unreadable lines ----

test "an unreadable line is reported, and the rest is checked" {
  with_usual_logs(() => {
    write_file("logs/b", usual_b + "noon, 20m, N3QQ, 1, 2\n")
    result = run_command("logs out")
    expect result.exit_code == 1
    expect result.stderr == "crosscheck: b:3: expected a time such as 2027-01-02 13:45\n"
    expect report_has("out/W2XYZ.txt", "Line 3 is unreadable")
    expect report_has("out/W2XYZ.txt", "confirmed: line 2")
  })
}

test "a bad QSO is unreadable, and END-OF-LOG ends nothing" {
  k1abc = cabrillo_text("K1ABC", [
    "QSO: 1800 CW 2027-01-02 0000 K1ABC 599 1 W2XYZ 599 1",
    "QSO: 14350 CW 2027-01-02 0100 K1ABC 599 2 W2XYZ 599 2",
    "QSO: 14350.1 CW 2027-01-02 0200 K1ABC 599 3 W2XYZ 599 3",
    "QSO: 6999 CW 2027-01-02 0300 K1ABC 599 4 G4AAA 599 1",
    "QSO: 7000 ZZ 2027-01-02 0400 K1ABC 599 5 G4AAA 599 2",
    "QSO: 7000 CW 2027-01-02 0460 K1ABC 599 6 G4AAA 599 3",
    "2027-01-02 05:00, 40m, G4AAA, 599 7, 599 4",
    "END-OF-LOG:",
    "QSO: 29700 FM 2027-01-02 2359 K1ABC/P 59 8 W2XYZ 59 4",
  ])
  w2xyz = log_text("W2XYZ", [
    "00:00, 160m, K1ABC, 599 1, 599 1",
    "01:00, 20m, K1ABC, 599 2, 599 2",
    "02:00, 20m, K1ABC, 599 3, 599 3",
    "23:59, 10m, K1ABC, 59 4, 59 8",
  ])

  with_logs([k1abc, w2xyz], () => {
    result = run_command("logs out")
    expect result.exit_code == 1
    expect result.stdout == summary([
      "K1ABC    3          0          0           0       0            5",
      "W2XYZ    3          0          0           1       0            0",
    ])
    expect result.stderr.contains("crosscheck: a:9: expected a tag such as QSO:")
  })
}

const stray = "a contact is out of place, perhaps from a mistyped tag or a run-on line\n"

test "a contact with a mistyped tag, or run on to a header, is unreadable" {
  k1abc = cabrillo_text("K1ABC", [
    "OFFTIME: 2027-01-02 0300 2027-01-02 0743",
    "SOAPBOX: First CW contest, from 2027-01-02 1200 on",
    "QSO: 14025 CW 2027-01-02 1200 K1ABC 599 1 W2XYZ 599 7",
    "QTC: 14025 CW 2027-01-02 1201 W2XYZ 001/1 K1ABC 1100 G4AAA 12",
    "# QSO: 14025 CW 2027-01-02 1202 K1ABC 599 1 W2XYZ 599 7",
    "QS0: 7025 CW 2027-01-02 1300 K1ABC 599 2 W2XYZ 599 8",
    "SOAPBOX: Good funqso: 21025 ry 2027-01-02 1400 k1abc 599 3 g4aaa 599 1",
    "END-OF-LOG:QSO: 28400 PH 2027-01-02 1500 K1ABC 59 4 G4AAA 59 2",
  ])
  w2xyz = log_text("W2XYZ", ["12:00, 20m, K1ABC, 599 7, 599 1", "13:00, 40m, K1ABC, 599 8, 599 2"])

  with_logs([k1abc, w2xyz], () => {
    result = run_command("logs out")
    expect result.exit_code == 1
    expect result.stdout == summary([
      "K1ABC    1          0          0           0       0            3",
      "W2XYZ    1          0          0           1       0            0",
    ])
    expect result.stderr == [8, 9, 10].map(line => "crosscheck: a:{line}: {stray}").join("")
    expect report_has("out/K1ABC.txt", "Line 8 is unreadable: {stray}  QS0: 7025 CW")
  })
}

test "an entry that has another run on to it is unreadable" {
  k1abc = cabrillo_text("K1ABC", [
    "QSO: 14025 CW 2027-01-02 1200 K1ABC 599 1 W2XYZ 599 7QSO: 7025 CW 2027-01-02 1300 K1ABC 599 2 W2XYZ 599 8",
    "QSO: 21025 CW 2027-01-02 1400 K1ABC 599 3 G4AAA 599 1",
  ])
  w2xyz = log_text("W2XYZ", ["12:00, 20m, K1ABC, 599 7, 599 1", "13:00, 40m, K1ABC, 599 8, 599 2"])

  with_logs([k1abc, w2xyz], () => {
    result = run_command("logs out")
    expect result.exit_code == 1
    expect result.stdout == summary([
      "K1ABC    0          0          0           0       1            1",
      "W2XYZ    0          0          0           2       0            0",
    ])
    expect result.stderr == "crosscheck: a:3: {stray}"
  })
}

// ---- Files that stop the check ----

test "every file that stops the check is named, and nothing is written" {
  with_usual_logs(() => {
    write_file("logs/c", usual_b)
    write_file("logs/d", "Dear judge,")
    expect run_command("logs out") == refusal([
      "b and c are both logs from W2XYZ",
      "d isn't a log: it doesn't begin with a line such as CALLSIGN: K1ABC",
    ])
    expect read_file("out/K1ABC_P.txt") is none
  })
}

test "two logs from one station are refused, whatever their formats and case" {
  first = log_text("K1ABC", ["12:00, 20m, W2XYZ, 599 1, 599 7"])
  again = cabrillo_text("k1abc", ["QSO: 14025 CW 2027-01-02 1200 K1ABC 599 1 W2XYZ 599 7"])

  with_logs([again, first, usual_b], () => {
    expect run_command("logs out") == refusal(["a and b are both logs from K1ABC"])
    expect read_file("out/W2XYZ.txt") is none
  })
}

test "a log that can't be opened stops the check" {
  with_usual_logs(() => {
    scenarios.main_host().edit_disk(disk => disk.denied = ["logs/b"])
    expect run_command("logs out") == refusal(["\"logs/b\": access is denied"])
    expect read_file("out/K1ABC_P.txt") is none
  })
}

test "two logs that are joined at a comment are refused" {
  joined = log_text("K1ABC", ["12:00, 20m, W2XYZ, 599 1, 599 1"])
    + "# 73"
    + log_text("G4AAA", ["12:05, 20m, W2XYZ, 599 1, 599 2"])
  w2xyz = log_text("W2XYZ", ["12:00, 20m, K1ABC, 599 1, 599 1", "12:05, 20m, G4AAA, 599 2, 599 1"])

  with_logs([joined, w2xyz], () => {
    expect run_command("logs out") == refusal(["a:3: the file has CALLSIGN lines for two stations"])
    expect read_file("out/K1ABC.txt") is none
  })
}

test "a log that's joined to END-OF-LOG is refused" {
  joined = cabrillo_text("K1ABC", [
    "QSO: 14025 CW 2027-01-02 1200 K1ABC 599 1 W2XYZ 599 1",
    "END-OF-LOG:CALLSIGN: G4AAA",
    "2027-01-02 12:05, 20m, W2XYZ, 599 1, 599 2",
  ])
  w2xyz = log_text("W2XYZ", ["12:00, 20m, K1ABC, 599 1, 599 1"])

  with_logs([joined, w2xyz], () => {
    result = run_command("logs out")
    expect result.exit_code == 2
    expect result.stdout == ""
    expect result.stderr.contains("crosscheck: a:4: the file has CALLSIGN lines for two stations")
  })
}

test "a Cabrillo log whose entries all give another own call is refused" {
  slip = cabrillo_text("K1ABD", [
    "QSO: 14025 CW 2027-01-02 1200 K1ABC 599 1 W2XYZ 599 7",
    "QSO: 7025 CW 2027-01-02 1300 K1ABC 599 2 W2XYZ 599 8",
  ])
  w2xyz = log_text("W2XYZ", ["12:00, 20m, K1ABC, 599 7, 599 1", "13:00, 40m, K1ABC, 599 8, 599 2"])

  with_logs([slip, w2xyz], () => {
    result = run_command("logs out")
    expect result
      == refusal(["a: its CALLSIGN line says K1ABD, but its first entry's own call is K1ABC"])
    expect read_file("out/W2XYZ.txt") is none
  })
}

test "an unreadable entry's own call neither saves a log nor is given in its refusal" {
  slip = cabrillo_text("K1ABC", [
    "QSO: 9999 CW 2027-01-02 1100 K1ABC 599 1 G4AAA 599 3",
    "X-QSO: 14025 CW 2027-01-02 1200 k1abe 599 2 W2XYZ 599 7",
    "QSO: 7025 CW 2027-01-02 1300 K1ABF 599 3 W2XYZ 599 8",
  ])

  with_logs([slip, usual_b], () => {
    expect run_command("logs out")
      == refusal(["a: its CALLSIGN line says K1ABC, but its first entry's own call is K1ABE"])
    expect read_file("out/W2XYZ.txt") is none
  })
}

// ---- The totals that only some contests have ----

test "an X-QSO is counted as unclaimed, and its row gives its partner" {
  k1abc = cabrillo_text("K1ABC", [
    "X-QSO: 14025 CW 2027-01-02 1200 K1ABC 599 1 W2XYZ 599 1",
    "X-QSO: 7025 CW 2027-01-02 1300 K1ABC 599 2 G4AAB 599 1",
    "X-QSO: 21025 CW 2027-01-02 1400 K1ABC 599 3 JA1QQ 599 9",
    "X-QSO: 3525 CW 2027-01-02 1500 K1ABC 599 4 W2XYZ 599 2",
    "X-QSO: 28025 CW 2027-01-02 1600 K1ABC 599 5 G4AAA 599 2",
  ])
  w2xyz = cabrillo_text("W2XYZ", [
    "QSO: 14025 CW 2027-01-02 1200 W2XYZ 599 1 K1ABC 599 1",
    "QSO: 14025 CW 2027-01-02 1201 W2XYZ 599 1 K1ABC 599 1",
    "X-QSO: 3525 CW 2027-01-02 1500 W2XYZ 599 2 K1ABC 599 4",
  ])
  g4aaa = log_text("G4AAA", ["13:00, 40m, K1ABC, 599 1, 599 2", "16:00, 10m, K1ABC, 599 2, 599 55"])

  with_logs([k1abc, w2xyz, g4aaa], () => {
    result = run_command("logs out")
    expect result.exit_code == 0
    expect result.stdout == summary_with(
      ["unclaimed"],
      [
        "G4AAA    1          1          0           0       0            0           0",
        "K1ABC    0          0          0           0       0            0           5",
        "W2XYZ    1          0          1           0       0            0           1",
      ],
    )

    expect report_has("out/K1ABC.txt", "unclaimed: line 2 of G4AAA's log\n")
    expect report_has("out/K1ABC.txt", "unclaimed: not paired\n")
    expect report_has("out/G4AAA.txt", "unreadable   0\nunclaimed    0\n")
  })
}

test "an X-QSO that repeats a QSO is counted as unclaimed, and not as duplicated" {
  k1abc = cabrillo_text("K1ABC", [
    "X-QSO: 14025 CW 2027-01-02 1200 K1ABC 599 1 W2XYA 599 7",
    "QSO: 14025 CW 2027-01-02 1200 K1ABC 599 1 W2XYA 599 7",
  ])
  w2xyz = log_text("W2XYZ", ["12:00, 20m, K1ABC, 599 7, 599 1"])

  with_logs([k1abc, w2xyz], () => {
    expect run_command("logs out") == CommandResult {
      stdout: summary_with(
        ["unclaimed"],
        [
          "K1ABC    0          1          0           0       0            0           1",
          "W2XYZ    1          0          0           0       0            0           0",
        ],
      ),
    }
  })
}

test "an unreadable X-QSO isn't counted as unclaimed" {
  with_usual_logs(() => {
    write_file("logs/c", "START-OF-LOG:\nCALLSIGN: N3QQ\nX-QSO: 14025 CW\n")
    result = run_command("logs out")
    expect result.exit_code == 1 and result.stdout.starts_with(summary([]))
  })
}

test "a period may be one minute, and its total is shown even if it's 0" {
  k1abc = log_text("K1ABC", ["12:00, 20m, W2XYZ, 599 1, 599 7"])
  w2xyz = log_text("W2XYZ", ["12:00, 20m, K1ABD, 599 7, 599 1"])

  with_logs([k1abc, w2xyz], () => {
    result = run_command("logs out --start '2027-01-02 12:00' --end '2027-01-02 12:00'")
    expect result.exit_code == 0
    expect result.stdout == summary_with(
      ["outside"],
      [
        "K1ABC    1          0          0           0       0            0           0",
        "W2XYZ    0          1          0           0       0            0           0",
      ],
    )
  })
}

test "an X-QSO and an unreadable line stay what they are outside the period" {
  k1abc = cabrillo_text("K1ABC", [
    "QSO: 14025 CW 2026-12-31 0900 K1ABC 599 1 W2XYZ 599 1",
    "QSO: 7010 CW 2027-01-03 1300 K1ABC 599 2 W2XYZ 599 2",
    "X-QSO: 21010 CW 2027-01-03 1400 K1ABC 599 3 W2XYZ 599 3",
    "QSO: 9999 CW 2027-01-03 1500 K1ABC 599 4 G4AAA 599 1",
  ])
  w2xyz = """
    CALLSIGN: W2XYZ
    2026-12-31 09:00, 20m, K1ABC, 599 1, 599 1
    2027-01-03 13:00, 40m, K1ABC, 599 2, 599 2
    2027-01-03 14:00, 15m, K1ABC, 599 3, 599 3
    """

  with_logs([k1abc, w2xyz], () => {
    result = run_command("logs out --end '2027-01-03 11:59'")
    expect result.exit_code == 1
    expect result.stdout == summary_with(
      ["unclaimed", "outside"],
      [
        "K1ABC    1          0          0           0       0            1           1          1",
        "W2XYZ    1          0          0           0       0            0           0          2",
      ],
    )
    expect result.stderr.contains("crosscheck: a:6:")
  })
}

// ---- Saving the reports ----

test "a second run replaces the reports, even inside the folder of logs" {
  with_usual_logs(() => {
    write_file("logs/.hidden", "not a log")
    expect run_command("logs logs/out").exit_code == 0
    expect run_command("logs logs/out --tolerance 3").exit_code == 0
    expect report_has("logs/out/W2XYZ.txt", "absent: K1ABC/P's log has no entry for it")
  })
}

test "a report doesn't replace a log" {
  folder = each("logs/late", "out")
  with_usual_logs(() => {
    write_file("{folder}/W2XYZ.txt", usual_b)
    expect run_command("logs {folder}")
      == refusal(["W2XYZ.txt is in the reports' folder, but isn't a report"])
    expect read_file("{folder}/W2XYZ.txt") == usual_b
    expect read_file("{folder}/K1ABC_P.txt") is none
  })
}

test "a run changes no file but its own reports" (contents: List<u8>) {
  with_usual_logs(() => {
    name = each("out/K1ABC_P.txt", "out/W2XYZ.txt", "out/N3QQ.txt")
    write_file(name, contents)
    _ = run_command("logs out")
    expect read_file_bytes(name) == contents or contents.starts_with("Report for ")
    expect read_file("logs/a") == usual_a and read_file("logs/b") == usual_b
  })
}

test "a report that can't be saved is a failure" {
  with_usual_logs(() => {
    write_file("out/W2XYZ.txt/in-the-way", "")
    result = run_command("logs out")
    expect result.exit_code == 3 and result.stderr.contains("the output is incomplete")
  })
}

test "a crash or a failing disk never leaves part of a report" {
  with_logs([usual_a], () => { scenarios.check_all_or_nothing("logs out") })
}
