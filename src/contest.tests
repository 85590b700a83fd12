import ./helpers { cabrillo_log, log_of, minute_at }

// The verdicts of each log in the order of its lines, with a bar between logs.
fn verdicts(logs: [Logbook], period: Period = all_time) -> Text {
  outcome = cross_check(logs.map(log => log.for_period(period)), 5, period)
  names = outcome.verdicts.map(verdict => copy "{verdict}".cut('(').0.trim_prefix(":"))
  logs.map(log => outcome.indexes_of(log).map(index => names[index]).join(" ")).join(" | ")
}

fn two_logs(k1abc: [Str], w2xyz: [Str]) -> Text {
  verdicts([log_of("K1ABC", k1abc), log_of("W2XYZ", w2xyz)])
}

test "entries that agree confirm each other" {
  expect two_logs(["12:00, 20m, w2xyz, 001, 007"], ["12:02, 20M, K1ABC, 7, 1"])
    == "confirmed | confirmed"
}

test "a band is the same however its wavelength is written" {
  (ours, theirs) = each(("20m", "20.0m"), ("40m", "040m"), ("70cm", "0.7m"))
  expect two_logs(["12:00, {ours}, W2XYZ, 1, 7"], ["12:00, {theirs}, K1ABC, 7, 1"])
    == "confirmed | confirmed"
}

test "how the other log's text is encoded costs me nothing" {
  sent = each("JÖRG\u{a0}7", "JO\u{308}RG 7")
  expect two_logs(["12:00, 20m, W2XYZ, 1, JÖRG 7"], ["12:00, 20m, K1ABC, {sent}, 1"])
    == "confirmed | confirmed"
}

test "a miscopied exchange costs only the operator who copied it" {
  expect two_logs(["12:00, 20m, W2XYZ, 1, 7"], ["12:00, 20m, K1ABC, 7, {each("2", "")}"])
    == "confirmed | miscopied"
  expect two_logs(["12:00, 20m, W2XYZ, 1, 8"], ["12:00, 20m, K1ABC, 7, 2"])
    == "miscopied | miscopied"
}

test "a contact is absent if the other station sent a log, even an empty one" {
  expect two_logs(["12:00, 20m, W2XYZ, 1, 7", "12:01, 20m, N3QQ, 2, 4"], [])
    == "absent uncheckable | "
}

test "a contest may have no entries" { expect two_logs([], []) == " | " }

test "a contact that's logged twice earns credit once" {
  again = each("12:00, 20m, W2XYZ, 1, 7", "12:01, 20m, W2XYZ, 2, 7", "18:00, 20m, W2XYZ, 1, 7")
  expect two_logs(["12:00, 20m, W2XYZ, 1, 7", again], ["12:00, 20m, K1ABC, 7, 1"])
    == "confirmed duplicated | confirmed"
}

test "a line that's doubled in both logs earns credit once" {
  ours = "12:00, 20m, W2XYZ, 1, 7"
  theirs = "12:00, 20m, K1ABC, 7, 1"
  expect two_logs([ours, ours], [theirs, theirs]) == "confirmed duplicated | confirmed duplicated"
}

test "a contact that's logged twice isn't confirmed again by a similar call" {
  again = each("12:01, 20m, W2XYZ, 1, NY", "12:01, 20m, W2XYZ, 2, NY")
  expect two_logs(
    ["12:00, 20m, W2XYZ, 1, NY", again],
    ["12:00, 20m, K1ABC, NY, 1", "12:03, 20m, K1AXY, NY, {each("1", "345")}"],
  ) == "confirmed duplicated | confirmed uncheckable"
}

test "a contact that's logged twice earns credit once if its call was miscopied" {
  expect two_logs(
    ["12:00, 20m, W2XYZ, 1, NY", "12:01, 20m, W2XYZ, 1, NY"],
    ["12:00, 20m, K1ABD, NY, 1", "12:03, 20m, K1AXY, NY, 345"],
  ) == "confirmed duplicated | miscopied uncheckable"
}

test "a second contact keeps its credit if an exchange tells it from the first" {
  (sent, received) = each(("2", "NY"), ("1", "NJ"))
  expect two_logs(
    ["12:00, 20m, W2XYZ, 1, NY", "12:01, 20m, W2XYZ, {sent}, {received}"],
    ["12:00, 20m, K1ABC, NY, 1", "12:01, 20m, K1ABD, {received}, {sent}"],
  ) == "confirmed confirmed | confirmed miscopied"
}

test "a second contact keeps its credit if no one entry is within the tolerance of both" {
  (time, expected) = each(
    ("12:10", "confirmed duplicated | confirmed uncheckable"),
    ("12:11", "confirmed confirmed | confirmed miscopied"),
  )
  expect two_logs(
    ["12:00, 20m, W2XYZ, MA, NY", "{time}, 20m, W2XYZ, MA, NY"],
    ["12:00, 20m, K1ABC, NY, MA", "{time}, 20m, K1ABD, NY, MA"],
  ) == expected
}

// K1ABC's first try fits W2XYZ's contact with K1AXY, but K1AXY's own entry fits that better.
test "an entry doesn't give way to a twin that earns nothing" {
  (call, verdict) = each(("K1ABC", "confirmed"), ("K1ABD", "miscopied"))
  expect verdicts([
    log_of("K1ABC", ["12:00, 20m, W2XYZ, 599 5, 599 5", "12:08, 20m, W2XYZ, 599 5, 599 5"]),
    log_of("K1AXY", ["12:00, 20m, W2XYZ, 599 5, 599 5"]),
    log_of("W2XYZ", ["12:00, 20m, K1AXY, 599 5, 599 5", "12:08, 20m, {call}, 599 5, 599 5"]),
  ]) == "duplicated confirmed | confirmed | confirmed {verdict}"
}

// Both of K1ABC's twins fit W2XYZ's contact with K1AXY best, so they give way to each other.
fn with_contested_twins(w2xyz: [Str]) -> Text {
  verdicts([
    log_of("K1ABC", ["12:00, 20m, W2XYZ, 599 5, 599 5", "12:01, 20m, W2XYZ, 599 5, 599 5"]),
    log_of("K1AXY", ["12:02, 20m, W2XYZ, 599 5, 599 5"]),
    log_of("W2XYZ", w2xyz + ["12:02, 20m, K1AXY, 599 5, 599 5"]),
  ])
}

test "twins that both gave way earn one credit, however many entries would confirm them" {
  first = "12:00, 20m, K1ABD, 599 5, 599 4"
  expect with_contested_twins([first]) == "confirmed duplicated | confirmed | miscopied confirmed"
  expect with_contested_twins([first, "12:01, 20m, K1ABE, 599 5, 599 3"])
    == "confirmed duplicated | confirmed | miscopied uncheckable confirmed"
}

test "an entry still gives way to a twin that's confirmed" {
  expect two_logs(
    ["12:00, 20m, W2XYZ, 599 5, 599 5", "12:01, 20m, W2XYZ, 599 5, 599 5"],
    ["12:00, 20m, K1ABC, 599 5, 599 5", "12:02, 20m, K1AXY, 599 5, 599 5"],
  ) == "confirmed duplicated | confirmed uncheckable"
}

test "an entry doesn't give way to a twin that gave way itself" {
  expect two_logs(
    ["12:00, 20m, W2XYZ, MA, NY", "12:08, 20m, W2XYZ, MA, NY", "12:16, 20m, W2XYZ, MA, NY"],
    ["12:00, 20m, K1ABD, NY, MA", "12:08, 20m, K1ABD, NY, MA", "12:16, 20m, K1ABD, NY, MA"],
  ) == "confirmed duplicated confirmed | miscopied duplicated miscopied"
}

test "a second chance goes to the pair with the highest score, and then to the earlier entry" {
  (time, expected) = each(
    ("12:00", "confirmed duplicated | confirmed | miscopied confirmed"),
    ("12:01", "duplicated confirmed | confirmed | miscopied confirmed"),
  )
  expect with_contested_twins(["{time}, 20m, K1ABD, 599 5, 599 4"]) == expected
  expect with_contested_twins([
    "12:01, 20m, K1ABD, 599 5, 599 4",
    "12:00, 20m, K1ABE, 599 5, 599 4",
  ]) == "confirmed duplicated | confirmed | uncheckable miscopied confirmed"
}

// K1ABD and W2XYZ name each other at 12:08, but each has the other's exchange wrong.
test "a pair that earns nothing doesn't block a second chance, and its other entry is paired anew" {
  expect verdicts([
    log_of("K1ABC", ["12:00, 20m, W2XYZ, MA, NY", "12:08, 20m, W2XYZ, MA, NY"]),
    log_of("K1AXY", ["12:00, 20m, W2XYZ, MA, NY"]),
    log_of("K1ABD", ["12:10, 20m, W2XYZ, CT, NJ"]),
    log_of("W2XYZ", [
      "12:00, 20m, K1AXY, NY, MA",
      "12:08, 20m, K1ABD, NY, MA",
      "12:15, 20m, K1ABD, NY, RI",
    ]),
  ]) == "duplicated confirmed | confirmed | miscopied | confirmed miscopied miscopied"
}

// This is the limit of NOTES.md's rule 3. Pairing 12:05 with 12:00 would leave 12:03 for K1AXY.
test "a second chance doesn't move a pair that earns credit" {
  expect verdicts([
    log_of("K1ABC", ["12:05, 20m, W2XYZ, ME, NY", "12:08, 20m, W2XYZ, MA, NY"]),
    log_of("K1AXY", ["12:07, 20m, W2XYZ, CT, NY"]),
    log_of("W2XYZ", ["12:00, 20m, K1ABY, NY, MA", "12:03, 20m, K1ABD, NY, MA"]),
  ]) == "duplicated confirmed | absent | uncheckable miscopied"
}

test "a corrected entry gets the credit, and the first try is the duplicate" {
  expect two_logs(
    ["12:00, 20m, W2XYZ, 1, 9", "12:01, 20m, W2XYZ, 1, 7"],
    ["12:00, 20m, K1ABC, 7, 1"],
  ) == "duplicated confirmed | confirmed"
}

test "a later contact, or one on another band, isn't a duplicate" {
  again = each("18:00, 20m, W2XYZ, 2, 8", "12:00, 40m, W2XYZ, 1, 7")
  expect two_logs(["12:00, 20m, W2XYZ, 1, 7", again], ["12:00, 20m, K1ABC, 7, 1"])
    == "confirmed absent | confirmed"
}

test "an uncheckable contact can be duplicated too" {
  expect two_logs(["12:01, 20m, N3QQ, 2, 7", "12:00, 20m, N3QQ, 1, 7"], [])
    == "duplicated uncheckable | "
}

test "a miscopied call costs only the operator who copied it" {
  call = each("K1ABD", "K1A", "K1?B?", "KØABD", "K1ABC/P")
  expect two_logs(["12:00, 20m, W2XYZ, 1, 7"], ["12:01, 20m, {call}, 7, {each("1", "2")}"])
    == "confirmed | miscopied"
}

test "a portable station keeps its credit whichever parts of its call were copied" {
  call = each("K1A", "K1A/QRP", "VP2E/K1A", "VP2E/K1A/M")
  expect verdicts([
    log_of("VP2E/K1A/QRP", ["12:00, 20m, W2XYZ, 1, 7"]),
    log_of("W2XYZ", ["12:01, 20m, {call}, 7, 2"]),
  ]) == "confirmed | miscopied"
}

test "serial numbers identify a contact however badly the call was copied" {
  ours = ["12:00, 20m, W2XYZ, 31, 7"]
  call = each("G4QQ", "")
  expect two_logs(ours, ["12:01, 20m, {call}, 7, 31"]) == "confirmed | miscopied"
  expect two_logs(ours, ["12:01, 20m, {call}, 7, 32"]) == "absent | uncheckable"
}

test "a zone that's sent to everyone doesn't identify a contact" {
  expect two_logs(
    ["12:00, 20m, W2XYZ, 5, 4"],
    ["12:01, 20m, N3QQ, 4, 5", "13:00, 20m, G4QQ, 4, 14"],
  ) == "absent | uncheckable uncheckable"
}

test "a similar call isn't enough if neither exchange agrees" {
  expect two_logs(["12:00, 20m, W2XYZ, 1, 7"], ["12:01, 20m, K1ABD, 8, 2"])
    == "absent | uncheckable"
}

test "a call may be miscopied as another entrant's" {
  expect verdicts([
    log_of("K1ABC", ["12:00, 20m, W2XYZ, 1, 7"]),
    log_of("K1ABD", []),
    log_of("W2XYZ", ["12:00, 20m, K1ABD, 7, 1"]),
  ]) == "confirmed |  | miscopied"
}

test "a station with a similar call can't take over someone else's contact" {
  expect verdicts([
    log_of("K1ABC", ["12:00, 20m, W2XYZ, MA, NY"]),
    log_of("K1ABD", ["12:04, 20m, W2XYZ, MA, {each("NY", "NJ")}"]),
    log_of("W2XYZ", ["12:00, 20m, K1ABD, NY, MA"]),
  ]).starts_with("absent")
}

test "a miscopied call goes to the station whose exchange was copied, and not the closest in time" {
  expect verdicts([
    log_of("K1ABC", ["12:05, 20m, W2XYZ, 31, NY"]),
    log_of("K1ABD", ["12:00, 20m, W2XYZ, 502, NY"]),
    log_of("W2XYZ", ["12:00, 20m, K1ABX, NY, 31"]),
  ]) == "confirmed | absent | miscopied"
}

test "a miscopied call may look like a doubled line" {
  expect verdicts([
    log_of("K1ABC", ["12:00, 20m, W2XYZ, MA, NY"]),
    log_of("K1ABD", ["12:00, 20m, W2XYZ, MA, NY"]),
    log_of("W2XYZ", ["12:00, 20m, K1ABD, NY, MA", "12:00, 20m, K1ABD, NY, MA"]),
  ]) == "confirmed | confirmed | confirmed miscopied"
}

// K1ABD's contact fits either of W2XYZ's entries, and K1ABC's only the closer one.
test "a closer time gives way so that a miscopied call can be paired" {
  expect verdicts([
    log_of("K1ABC", ["11:56, 20m, W2XYZ, MA, NY"]),
    log_of("K1ABD", ["12:00, 20m, W2XYZ, MA, NY"]),
    log_of("W2XYZ", ["12:00, 20m, K1ABD, NY, MA", "12:04, 20m, K1ABD, NY, MA"]),
  ]) == "confirmed | confirmed | miscopied confirmed"
}

// The higher total wins. This is an exception in `wastes_no_evidence`, and in NOTES.md's rule 4.
test "a contact with a mistake gives way to two that other logs claim" {
  (received, expected) = each(
    ("MA", "confirmed | confirmed | absent | absent"),
    ("ME", "miscopied | miscopied | confirmed | confirmed"),
  )
  expect verdicts([
    log_of("K1ABC", ["12:00, 20m, W2XYZ, MA, NY"]),
    log_of("W2XYZ", ["12:00, 20m, K1ABC, NY, {received}"]),
    log_of("K1ABD", ["12:00, 20m, W2XYZ, CT, NY"]),
    log_of("W2XYA", ["12:00, 20m, K1ABC, NJ, MA"]),
  ]) == expected
}

test "a doubled line with a miscopied call confirms a contact once" {
  theirs = "12:00, 20m, K1ABD, 7, 1"
  again = each("12:00", "12:01")
  expect two_logs(["12:00, 20m, W2XYZ, 1, 7", "{again}, 20m, W2XYZ, 1, 7"], [theirs, theirs])
    == "confirmed duplicated | miscopied duplicated"
}

fn cabrillo_and_plain(k1abc: [Str], w2xyz: [Str]) -> Text {
  verdicts([cabrillo_log("K1ABC", k1abc), log_of("W2XYZ", w2xyz)])
}

test "an X-QSO gives way to a confirmed twin" {
  expect cabrillo_and_plain(
    ["QSO: CW 1200 MA W2XYZ NY", "X-QSO: CW 1208 MA W2XYZ NY"],
    ["12:00, 20m, K1ABC, NY, MA", "12:08, 20m, K1AXY, NY, MA"],
  ) == "confirmed unclaimed | confirmed uncheckable"
}

// The X-QSO confirms W2XYZ's first entry, and the second confirms the QSO, which scores higher.
test "a QSO doesn't give way to an X-QSO that has better evidence" {
  expect cabrillo_and_plain(
    ["QSO: CW 1200 MA W2XYZ NY", "X-QSO: CW 1201 MA W2XYZ NY"],
    ["12:00, 20m, K1ABC, NY, MA", "12:02, 20m, K1AXY, NY, MA"],
  ) == "confirmed unclaimed | confirmed miscopied"
}

// K1ABC's first entry loses its partner to K1AXY, and the later ones gave way to it.
test "an X-QSO gets a second chance, but not one that a QSO could use" {
  (tag, ours) =
    each(("X-QSO", "absent unclaimed unclaimed"), ("QSO", "duplicated unclaimed confirmed"))
  expect verdicts([
    cabrillo_log("K1ABC", [
      "QSO: CW 1200 MA W2XYZ NY",
      "X-QSO: CW 1208 MA W2XYZ NY",
      "{tag}: CW 1209 MA W2XYZ NY",
    ]),
    log_of("K1AXY", ["12:00, 20m, W2XYZ, MA, NY"]),
    log_of("W2XYZ", ["12:00, 20m, K1AXY, NY, MA", "12:08, 20m, K1ABD, NY, MA"]),
  ]) == "{ours} | confirmed | confirmed miscopied"
}

test "a QSO with a miscopied call is paired, and not the X-QSO that says the same" {
  (first, second) = each(("QSO", "X-QSO"), ("X-QSO", "QSO"))
  expect cabrillo_and_plain(
    ["{first}: CW 1200 1 W2XYA 7", "{second}: CW 1200 1 W2XYA 7"],
    ["12:00, 20m, K1ABC, 7, 1"],
  )
    == if first == "QSO" {
      "miscopied unclaimed | confirmed"
    } else {
      "unclaimed miscopied | confirmed"
    }
}

fn from_noon_to_one(k1abc: [Str], w2xyz: [Str]) -> Text {
  period = Period { start: minute_at("12:00"), end: minute_at("13:00") }
  verdicts([log_of("K1ABC", k1abc), log_of("W2XYZ", w2xyz)], period)
}

test "I keep my credit if the other operator's clock puts the contact outside the period" {
  (ours, theirs) = each(("12:00", "11:59"), ("13:00", "13:01"))
  expect from_noon_to_one(
    ["{ours}, 20m, W2XYZ, 1, 7"],
    ["{theirs}, 20m, {each("K1ABC", "K1ABD")}, 7, {each("1", "2")}"],
  ) == "confirmed | outside"
}

test "an entry outside the period confirms only one" {
  expect from_noon_to_one(
    ["12:00, 20m, W2XYZ, 1, 7", "12:01, 20m, W2XYZ, 1, 7"],
    ["11:59, 20m, K1ABC, 7, 1"],
  ) == "confirmed duplicated | outside"
}

test "an entry outside the period doesn't take the credit of one inside, though it's closer" {
  (call, verdict) = each(("K1ABC", "confirmed"), ("K1ABD", "miscopied"))
  expect from_noon_to_one(
    ["11:59, 20m, W2XYZ, 1, 7", "12:04, 20m, W2XYZ, 1, 7"],
    ["12:00, 20m, {call}, 7, 1"],
  ) == "outside confirmed | {verdict}"
}

test "an entry doesn't give way to a twin outside the period" {
  expect from_noon_to_one(
    ["11:55, 20m, W2XYZ, MA, NY", "12:03, 20m, W2XYZ, MA, NY"],
    ["11:55, 20m, K1ABC, NY, MA", "12:03, 20m, K1ABD, NY, MA"],
  ) == "outside confirmed | outside miscopied"
}

test "an entry doesn't repeat one outside the period, even if that's paired" {
  (inside, outside) = each(("12:00", "11:59"), ("13:00", "13:01"))
  expect from_noon_to_one(
    ["{inside}, 20m, W2XYZ, 1, 9", "{outside}, 20m, W2XYZ, 1, 7"],
    ["{inside}, 20m, K1ABC, 7, 1"],
  ) == "absent outside | confirmed"
}

test "an exchange that's sent to another call outside the period isn't a serial" {
  expect from_noon_to_one(
    ["12:00, 20m, W2XYZ, 5, 4"],
    ["11:00, 20m, G4QQ, 4, 14", "12:01, 20m, N3QQ, 4, 5"],
  ) == "absent | outside uncheckable"
}
