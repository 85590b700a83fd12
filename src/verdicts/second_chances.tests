// The second chance of an entry that gave way to a twin.
import ../contest { cross_check }
import ../helpers { log_of, two_logs, verdicts }
import ../report { entrant_report }

// K1ABC's first try fits W2XYZ's contact with K1AXY, but K1AXY's own entry fits that better.
test "an entry doesn't give way to a twin that earns nothing" {
  (call, verdict, reason) = each(
    ("K1ABC", "confirmed", "line 3 of K1ABC's log"),
    ("K1ABD", "miscopied", "the call was K1ABC (line 3 of K1ABC's log)"),
  )
  logs = [
    log_of("K1ABC", ["12:00, 20m, W2XYZ, 599 5, 599 5", "12:08, 20m, W2XYZ, 599 5, 599 5"]),
    log_of("K1AXY", ["12:00, 20m, W2XYZ, 599 5, 599 5"]),
    log_of("W2XYZ", ["12:00, 20m, K1AXY, 599 5, 599 5", "12:08, 20m, {call}, 599 5, 599 5"]),
  ]
  expect verdicts(logs) == "duplicated confirmed | confirmed | confirmed {verdict}"
  expect entrant_report(logs[2], cross_check(logs, 5), 5).contains("{verdict}: {reason}")
}

// Both of K1ABC's twins fit W2XYZ's contact with K1AXY best, so they give way to each other.
fn with_contested_twins(w2xyz: [Str]) -> Text {
  verdicts([
    log_of("K1ABC", ["12:00, 20m, W2XYZ, 599 5, 599 5", "12:01, 20m, W2XYZ, 599 5, 599 5"]),
    log_of("K1AXY", ["12:02, 20m, W2XYZ, 599 5, 599 5"]),
    log_of("W2XYZ", w2xyz + ["12:02, 20m, K1AXY, 599 5, 599 5"]),
  ])
}

test "twins that both gave way earn one credit, however many entries would confirm them" {
  first = "12:00, 20m, K1ABD, 599 5, 599 4"
  expect with_contested_twins([first]) == "confirmed duplicated | confirmed | miscopied confirmed"
  expect with_contested_twins([first, "12:01, 20m, K1ABE, 599 5, 599 3"])
    == "confirmed duplicated | confirmed | miscopied uncheckable confirmed"
}

test "an entry doesn't give way to a twin that gave way itself" {
  expect two_logs(
    ["12:00, 20m, W2XYZ, MA, NY", "12:08, 20m, W2XYZ, MA, NY", "12:16, 20m, W2XYZ, MA, NY"],
    ["12:00, 20m, K1ABD, NY, MA", "12:08, 20m, K1ABD, NY, MA", "12:16, 20m, K1ABD, NY, MA"],
  ) == "confirmed duplicated confirmed | miscopied duplicated miscopied"
}

test "a second chance goes to the pair with the highest score, and then to the earlier entry" {
  (time, expected) = each(
    ("12:00", "confirmed duplicated | confirmed | miscopied confirmed"),
    ("12:01", "duplicated confirmed | confirmed | miscopied confirmed"),
  )
  expect with_contested_twins(["{time}, 20m, K1ABD, 599 5, 599 4"]) == expected
  expect with_contested_twins([
    "12:01, 20m, K1ABD, 599 5, 599 4",
    "12:00, 20m, K1ABE, 599 5, 599 4",
  ]) == "confirmed duplicated | confirmed | uncheckable miscopied confirmed"
}

// K1ABD and W2XYZ name each other at 12:08, but each has the other's exchange wrong.
test "a second chance replaces a pair with no right entry, whose other entry is paired anew" {
  expect verdicts([
    log_of("K1ABC", ["12:00, 20m, W2XYZ, MA, NY", "12:08, 20m, W2XYZ, MA, NY"]),
    log_of("K1AXY", ["12:00, 20m, W2XYZ, MA, NY"]),
    log_of("K1ABD", ["12:10, 20m, W2XYZ, CT, NJ"]),
    log_of("W2XYZ", [
      "12:00, 20m, K1AXY, NY, MA",
      "12:08, 20m, K1ABD, NY, MA",
      "12:15, 20m, K1ABD, NY, RI",
    ]),
  ]) == "duplicated confirmed | confirmed | miscopied | confirmed miscopied miscopied"
}

// This is the limit of NOTES.md's rule 3. Pairing 12:05 with 12:00 would leave 12:03 for K1AXY.
test "a second chance doesn't move a pair that has a right entry" {
  expect verdicts([
    log_of("K1ABC", ["12:05, 20m, W2XYZ, ME, NY", "12:08, 20m, W2XYZ, MA, NY"]),
    log_of("K1AXY", ["12:07, 20m, W2XYZ, CT, NY"]),
    log_of("W2XYZ", ["12:00, 20m, K1ABY, NY, MA", "12:03, 20m, K1ABD, NY, MA"]),
  ]) == "duplicated confirmed | absent | uncheckable miscopied"
}
