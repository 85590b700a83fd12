import ./helpers { log_of }

// The verdicts of each log in the order of its lines, with a bar between logs.
fn verdicts(logs: [Logbook]) -> Text {
  outcome = cross_check(logs, 5)
  logs.map(log => log.entries.map(entry => verdict_name(outcome, entry)).join(" ")).join(" | ")
}

fn verdict_name(outcome: Outcome, entry: Entry) -> Text {
  index = outcome.entries.find(entry) else panic("an entry was lost")
  "{outcome.verdicts[index]}".cut('(').0.trim_prefix(":")
}

fn two_logs(k1abc: [Str], w2xyz: [Str]) -> Text {
  verdicts([log_of("K1ABC", k1abc), log_of("W2XYZ", w2xyz)])
}

test "entries that agree confirm each other" {
  expect two_logs(["12:00, 20m, w2xyz, 001, 007"], ["12:02, 20M, K1ABC, 7, 1"])
    == "confirmed | confirmed"
}

test "a miscopied exchange costs only the operator who copied it" {
  expect two_logs(["12:00, 20m, W2XYZ, 1, 7"], ["12:00, 20m, K1ABC, 7, {each("2", "")}"])
    == "confirmed | miscopied"
  expect two_logs(["12:00, 20m, W2XYZ, 1, 8"], ["12:00, 20m, K1ABC, 7, 2"])
    == "miscopied | miscopied"
}

test "a contact is absent if the other station sent a log, even an empty one" {
  expect two_logs(["12:00, 20m, W2XYZ, 1, 7", "12:01, 20m, N3QQ, 2, 4"], [])
    == "absent uncheckable | "
}

test "a contest may have no entries" { expect two_logs([], []) == " | " }

test "a contact that's logged twice earns credit once" {
  again = each("12:00, 20m, W2XYZ, 1, 7", "12:01, 20m, W2XYZ, 2, 7", "18:00, 20m, W2XYZ, 1, 7")
  expect two_logs(["12:00, 20m, W2XYZ, 1, 7", again], ["12:00, 20m, K1ABC, 7, 1"])
    == "confirmed duplicated | confirmed"
}

test "a line that's doubled in both logs earns credit once" {
  ours = "12:00, 20m, W2XYZ, 1, 7"
  theirs = "12:00, 20m, K1ABC, 7, 1"
  expect two_logs([ours, ours], [theirs, theirs]) == "confirmed duplicated | confirmed duplicated"
}

test "a corrected entry gets the credit, and the first try is the duplicate" {
  expect two_logs(
    ["12:00, 20m, W2XYZ, 1, 9", "12:01, 20m, W2XYZ, 1, 7"],
    ["12:00, 20m, K1ABC, 7, 1"],
  ) == "duplicated confirmed | confirmed"
}

test "a later contact, or one on another band, isn't a duplicate" {
  again = each("18:00, 20m, W2XYZ, 2, 8", "12:00, 40m, W2XYZ, 1, 7")
  expect two_logs(["12:00, 20m, W2XYZ, 1, 7", again], ["12:00, 20m, K1ABC, 7, 1"])
    == "confirmed absent | confirmed"
}

test "an uncheckable contact can be duplicated too" {
  expect two_logs(["12:01, 20m, N3QQ, 2, 7", "12:00, 20m, N3QQ, 1, 7"], [])
    == "duplicated uncheckable | "
}
