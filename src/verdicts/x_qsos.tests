// X-QSOs, which their entrants don't claim.
import ../helpers { cabrillo_log, log_of, verdicts }

fn cabrillo_and_plain(k1abc: [Str], w2xyz: [Str]) -> Text {
  verdicts([cabrillo_log("K1ABC", k1abc), log_of("W2XYZ", w2xyz)])
}

test "an X-QSO gives way to a confirmed twin" {
  expect cabrillo_and_plain(
    ["QSO: CW 1200 MA W2XYZ NY", "X-QSO: CW 1208 MA W2XYZ NY"],
    ["12:00, 20m, K1ABC, NY, MA", "12:08, 20m, K1AXY, NY, MA"],
  ) == "confirmed unclaimed | confirmed uncheckable"
}

// The X-QSO confirms W2XYZ's first entry, and the second confirms the QSO, which scores higher.
test "a QSO doesn't give way to an X-QSO that has better evidence" {
  expect cabrillo_and_plain(
    ["QSO: CW 1200 MA W2XYZ NY", "X-QSO: CW 1201 MA W2XYZ NY"],
    ["12:00, 20m, K1ABC, NY, MA", "12:02, 20m, K1AXY, NY, MA"],
  ) == "confirmed unclaimed | confirmed miscopied"
}

// K1ABC's first entry loses its partner to K1AXY, and the later ones gave way to it.
test "an X-QSO gets a second chance, but not one that a QSO could use" {
  (tag, ours) =
    each(("X-QSO", "absent unclaimed unclaimed"), ("QSO", "duplicated unclaimed confirmed"))
  expect verdicts([
    cabrillo_log("K1ABC", [
      "QSO: CW 1200 MA W2XYZ NY",
      "X-QSO: CW 1208 MA W2XYZ NY",
      "{tag}: CW 1209 MA W2XYZ NY",
    ]),
    log_of("K1AXY", ["12:00, 20m, W2XYZ, MA, NY"]),
    log_of("W2XYZ", ["12:00, 20m, K1AXY, NY, MA", "12:08, 20m, K1ABD, NY, MA"]),
  ]) == "{ours} | confirmed | confirmed miscopied"
}

test "a QSO with a miscopied call is paired, and not the X-QSO that says the same" {
  (first, second) = each(("QSO", "X-QSO"), ("X-QSO", "QSO"))
  expect cabrillo_and_plain(
    ["{first}: CW 1200 1 W2XYA 7", "{second}: CW 1200 1 W2XYA 7"],
    ["12:00, 20m, K1ABC, 7, 1"],
  )
    == if first == "QSO" {
      "miscopied unclaimed | confirmed"
    } else {
      "unclaimed miscopied | confirmed"
    }
}
