// When an entry is paired although it names another station.
import ../helpers { log_of, two_logs, verdicts }

test "a miscopied call costs only the operator who copied it" {
  call = each("K1ABD", "K1A", "K1?B?", "KØABD", "K1ABC/P")
  expect two_logs(["12:00, 20m, W2XYZ, 1, 7"], ["12:01, 20m, {call}, 7, {each("1", "2")}"])
    == "confirmed | miscopied"
}

test "a portable station keeps its credit whichever parts of its call were copied" {
  call = each("K1A", "K1A/QRP", "VP2E/K1A", "VP2E/K1A/M")
  expect verdicts([
    log_of("VP2E/K1A/QRP", ["12:00, 20m, W2XYZ, 1, 7"]),
    log_of("W2XYZ", ["12:01, 20m, {call}, 7, 2"]),
  ]) == "confirmed | miscopied"
}

test "serial numbers identify a contact however badly the call was copied" {
  ours = ["12:00, 20m, W2XYZ, 31, 7"]
  call = each("G4QQ", "")
  expect two_logs(ours, ["12:01, 20m, {call}, 7, 31"]) == "confirmed | miscopied"
  expect two_logs(ours, ["12:01, 20m, {call}, 7, 32"]) == "absent | uncheckable"
}

test "a zone that's sent to everyone doesn't identify a contact" {
  expect two_logs(
    ["12:00, 20m, W2XYZ, 5, 4"],
    ["12:01, 20m, N3QQ, 4, 5", "13:00, 20m, G4QQ, 4, 14"],
  ) == "absent | uncheckable uncheckable"
}

test "a call's parts or two serials identify a contact, but a number that's sent twice doesn't" {
  expect verdicts([
    log_of("DL/K1ABC/P", [
      "12:00, 20m, W2XYZ, 31, 7",
      "13:00, 40m, W2XYZ, 32, 8",
      "14:00, 80m, W2XYZ, 33, 9",
    ]),
    log_of("W2XYZ", [
      "12:00, 20m, K1ABC, 7, 99",
      "13:00, 40m, N9QQQ, 8, 32",
      "14:00, 80m, G4AAA, 9, 33",
      "15:00, 80m, JA1QQ, 9, 120",
    ]),
  ]) == "confirmed confirmed absent | miscopied miscopied uncheckable uncheckable"
}

test "a similar call isn't enough if neither exchange agrees" {
  expect two_logs(["12:00, 20m, W2XYZ, 1, 7"], ["12:01, 20m, K1ABD, 8, 2"])
    == "absent | uncheckable"
}

test "a call may be miscopied as another entrant's" {
  expect verdicts([
    log_of("K1ABC", ["12:00, 20m, W2XYZ, 1, 7"]),
    log_of("K1ABD", []),
    log_of("W2XYZ", ["12:00, 20m, K1ABD, 7, 1"]),
  ]) == "confirmed |  | miscopied"
}

test "a station with a similar call can't take over someone else's contact" {
  expect verdicts([
    log_of("K1ABC", ["12:00, 20m, W2XYZ, MA, NY"]),
    log_of("K1ABD", ["12:04, 20m, W2XYZ, MA, {each("NY", "NJ")}"]),
    log_of("W2XYZ", ["12:00, 20m, K1ABD, NY, MA"]),
  ]).starts_with("absent")
}

test "a miscopied call goes to the station whose exchange was copied, and not the closest in time" {
  expect verdicts([
    log_of("K1ABC", ["12:05, 20m, W2XYZ, 31, NY"]),
    log_of("K1ABD", ["12:00, 20m, W2XYZ, 502, NY"]),
    log_of("W2XYZ", ["12:00, 20m, K1ABX, NY, 31"]),
  ]) == "confirmed | absent | miscopied"
}

test "a miscopied call may look like a doubled line" {
  expect verdicts([
    log_of("K1ABC", ["12:00, 20m, W2XYZ, MA, NY"]),
    log_of("K1ABD", ["12:00, 20m, W2XYZ, MA, NY"]),
    log_of("W2XYZ", ["12:00, 20m, K1ABD, NY, MA", "12:00, 20m, K1ABD, NY, MA"]),
  ]) == "confirmed | confirmed | confirmed miscopied"
}

// K1ABD's contact fits either of W2XYZ's entries, and K1ABC's only the closer one.
test "a closer time gives way so that a miscopied call can be paired" {
  expect verdicts([
    log_of("K1ABC", ["11:56, 20m, W2XYZ, MA, NY"]),
    log_of("K1ABD", ["12:00, 20m, W2XYZ, MA, NY"]),
    log_of("W2XYZ", ["12:00, 20m, K1ABD, NY, MA", "12:04, 20m, K1ABD, NY, MA"]),
  ]) == "confirmed | confirmed | miscopied confirmed"
}

// The higher total wins. This is an exception in `wastes_no_evidence`, and in NOTES.md's rule 4.
test "a contact with a mistake gives way to two that other logs claim" {
  (received, expected) = each(
    ("MA", "confirmed | confirmed | absent | absent"),
    ("ME", "miscopied | miscopied | confirmed | confirmed"),
  )
  expect verdicts([
    log_of("K1ABC", ["12:00, 20m, W2XYZ, MA, NY"]),
    log_of("W2XYZ", ["12:00, 20m, K1ABC, NY, {received}"]),
    log_of("K1ABD", ["12:00, 20m, W2XYZ, CT, NY"]),
    log_of("W2XYA", ["12:00, 20m, K1ABC, NJ, MA"]),
  ]) == expected
}
