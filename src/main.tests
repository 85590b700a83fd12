// These tests run the real main on a simulated machine.
import server/scenarios { CommandResult, read_file, run_command, write_file }

const k1abc = "CALLSIGN: K1ABC/P\n2027-01-02 12:00, 20m, W2XYZ, 599 001, 599 007\n"
const w2xyz = "CALLSIGN: W2XYZ\n2027-01-02 12:04, 20m, K1ABC/P, 599 007, 599 001\n"
const example_logs = embed "../example/"
const header = "station  confirmed  miscopied  duplicated  absent  uncheckable  unreadable\n"

fn with_logs(scene: fn()) {
  scenarios.run(main, autostart: false, files: [("logs/a", k1abc), ("logs/b", w2xyz)], scene)
}

fn report_has(name: Str, text: Str) -> Bool { read_file(name) is some(all) and all.contains(text) }

fn refusal(reasons: [Str]) -> CommandResult {
  lines = reasons.map(reason => "crosscheck: {reason}\n").join("")
  CommandResult { exit_code: 2, stderr: "{lines}crosscheck: no reports were written\n" }
}

test "each entrant gets a report, and the judge a summary" with scenarios {
  with_logs(() => {
    expect run_command("logs out") == CommandResult {
      stdout: header
        + "K1ABC/P  1          0          0           0       0            0\n"
        + "W2XYZ    1          0          0           0       0            0\n",
    }

    expect report_has("out/K1ABC_P.txt", "confirmed: line 2 of W2XYZ's log")
    expect report_has("out/W2XYZ.txt", "confirmed: line 2 of K1ABC/P's log")
  })
}

test "a second run replaces the reports, even inside the folder of logs" with scenarios {
  with_logs(() => {
    write_file("logs/.hidden", "not a log")
    expect run_command("logs logs/out").exit_code == 0
    expect run_command("logs logs/out --tolerance 3").exit_code == 0
    expect report_has("logs/out/W2XYZ.txt", "absent: K1ABC/P's log has no entry for it")
  })
}

test "an unreadable line is reported, and the rest is checked" with scenarios {
  with_logs(() => {
    write_file("logs/b", w2xyz + "noon, 20m, N3QQ, 1, 2\n")
    result = run_command("logs out")
    expect result.exit_code == 1
    expect result.stderr == "crosscheck: b:3: expected a time such as 2027-01-02 13:45\n"
    expect report_has("out/W2XYZ.txt", "Line 3 is unreadable")
    expect report_has("out/W2XYZ.txt", "confirmed: line 2")
  })
}

test "every file that stops the check is named, and nothing is written" with scenarios {
  with_logs(() => {
    write_file("logs/c", w2xyz)
    write_file("logs/d", "Dear judge,")
    expect run_command("logs out") == refusal([
      "b and c are both logs from W2XYZ",
      "d isn't a log: it doesn't begin with a line such as CALLSIGN: K1ABC",
    ])
    expect read_file("out/K1ABC_P.txt") is none
  })
}

test "the README's example" with scenarios {
  with_logs(() => {
    for (name, contents) in example_logs { write_file("example/{name}", contents) }
    expect run_command("example tmp/reports --tolerance 3") == CommandResult {
      stdout: header
        + "G4AAA    2          0          0           0       0            0\n"
        + "K1ABC    1          1          1           1       1            0\n"
        + "W2XYZ    1          1          0           0       0            0\n",
    }
  })
}

test "a wrong folder or tolerance is refused" with scenarios {
  with_logs(() => {
    write_file("empty/.keep", "")
    expect run_command("empty out") == refusal(["the folder has no logs"])
    expect run_command("nowhere out") == refusal(["\"nowhere\": no such file or folder"])
    expect run_command("logs ./logs") == refusal(["the reports need a folder of their own"])
    expect run_command("logs out --tolerance={each("-1", "2.5", "9223372036854775807")}").exit_code
      == 2
  })
}

test "a report that can't be saved is a failure" with scenarios {
  with_logs(() => {
    write_file("out/W2XYZ.txt/in-the-way", "")
    result = run_command("logs out")
    expect result.exit_code == 3 and result.stderr.contains("the output is incomplete")
  })
}
