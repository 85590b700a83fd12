// X-QSOs, which their entrants don't claim.
import ../helpers { cabrillo_log, cabrillo_text, log_of, verdicts }
import ../logbook { parse_logbook }

fn cabrillo_and_plain(k1abc: [Str], w2xyz: [Str]) -> Text {
  verdicts([cabrillo_log("K1ABC", k1abc), log_of("W2XYZ", w2xyz)])
}

test "an X-QSO gives way to a confirmed twin" {
  expect cabrillo_and_plain(
    ["QSO: CW 1200 MA W2XYZ NY", "X-QSO: CW 1208 MA W2XYZ NY"],
    ["12:00, 20m, K1ABC, NY, MA", "12:08, 20m, K1AXY, NY, MA"],
  ) == "confirmed unclaimed | confirmed uncheckable"
}

// The X-QSO confirms W2XYZ's first entry, and the second confirms the QSO, which scores higher.
test "a QSO doesn't give way to an X-QSO that has better evidence" {
  expect cabrillo_and_plain(
    ["QSO: CW 1200 MA W2XYZ NY", "X-QSO: CW 1201 MA W2XYZ NY"],
    ["12:00, 20m, K1ABC, NY, MA", "12:02, 20m, K1AXY, NY, MA"],
  ) == "confirmed unclaimed | confirmed miscopied"
}

// K1ABC's first entry loses its partner to K1AXY, and the later ones gave way to it.
test "an X-QSO gets a second chance, but not one that a QSO could use" {
  (tag, ours) =
    each(("X-QSO", "absent unclaimed unclaimed"), ("QSO", "duplicated unclaimed confirmed"))
  expect verdicts([
    cabrillo_log("K1ABC", [
      "QSO: CW 1200 MA W2XYZ NY",
      "X-QSO: CW 1208 MA W2XYZ NY",
      "{tag}: CW 1209 MA W2XYZ NY",
    ]),
    log_of("K1AXY", ["12:00, 20m, W2XYZ, MA, NY"]),
    log_of("W2XYZ", ["12:00, 20m, K1AXY, NY, MA", "12:08, 20m, K1ABD, NY, MA"]),
  ]) == "{ours} | confirmed | confirmed miscopied"
}

test "a QSO with a miscopied call is paired, and not the X-QSO that says the same" {
  (first, second) = each(("QSO", "X-QSO"), ("X-QSO", "QSO"))
  expect cabrillo_and_plain(
    ["{first}: CW 1200 1 W2XYA 7", "{second}: CW 1200 1 W2XYA 7"],
    ["12:00, 20m, K1ABC, 7, 1"],
  )
    == if first == "QSO" {
      "miscopied unclaimed | confirmed"
    } else {
      "unclaimed miscopied | confirmed"
    }
}

test "a QSO never repeats an X-QSO, nor gives way to one" {
  k1abc = parse_logbook(cabrillo_text("K1ABC", [
    "X-QSO: 14025 CW 2027-01-02 1200 K1ABC 599 5 W2XYZ 599 5",
    "QSO: 14025 CW 2027-01-02 1200 K1ABC 599 5 W2XYZ 599 5",
    "X-QSO: 7025 CW 2027-01-02 1300 K1ABC 599 5 W2XYZ 599 5",
    "QSO: 7025 CW 2027-01-02 1303 K1ABC 599 5 W2XYZ 599 5",
    "X-QSO: 3525 CW 2027-01-02 1400 K1ABC 599 5 W2XYZ 599 5",
    "QSO: 3525 CW 2027-01-02 1408 K1ABC 599 5 W2XYZ 599 5",
    "X-QSO: 21025 CW 2027-01-02 1500 K1ABC 599 5 JA1QQ 599 25",
    "QSO: 21025 CW 2027-01-02 1501 K1ABC 599 5 JA1QQ 599 25",
  ]))
  w2xyz = log_of("W2XYZ", [
    "12:00, 20m, K1ABC, 599 5, 599 5",
    "12:01, 20m, K1ABC, 599 5, 599 5",
    "13:00, 40m, K1ABC, 599 5, 599 5",
    "14:00, 80m, K1ABC, 599 5, 599 5",
    "14:08, 80m, K1ABD, 599 5, 599 5",
  ])
  expect verdicts([k1abc, w2xyz])
    == "unclaimed confirmed unclaimed confirmed unclaimed confirmed unclaimed uncheckable"
      + " | confirmed duplicated confirmed confirmed miscopied"
}

test "an X-QSO gives no credit for someone else's contact" {
  k1abc = parse_logbook(cabrillo_text("K1ABC", [
    "X-QSO: 14025 CW 2027-01-02 1200 K1ABC 599 5 W2XYZ 599 4",
    "X-QSO: 7025 CW 2027-01-02 1300 K1ABC 599 5 W2XYZ 599 4",
    "X-QSO: 21025 CW 2027-01-02 1400 K1ABC 599 5 W2XYZ 599 4",
    "QSO: 21025 CW 2027-01-02 1405 K1ABC 599 5 W2XYZ 599 4",
  ]))
  w2xyz = parse_logbook(cabrillo_text("W2XYZ", [
    "X-QSO: 14025 CW 2027-01-02 1200 W2XYZ 599 4 K1ABC 599 5",
    "QSO: 7025 CW 2027-01-02 1300 W2XYZ 599 4 K1ABC 599 6",
    "QSO: 21025 CW 2027-01-02 1400 W2XYZ 599 4 K1ABC 599 5",
  ]))
  k1abd = log_of("K1ABD", ["12:00, 20m, W2XYZ, 599 5, 599 4", "13:00, 40m, W2XYZ, 599 5, 599 4"])
  expect verdicts([k1abc, w2xyz, k1abd])
    == "unclaimed unclaimed unclaimed confirmed | unclaimed miscopied confirmed | absent absent"
}
