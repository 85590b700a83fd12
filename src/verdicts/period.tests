// Entries outside the contest's period.
import ../entry { parse_minute }
import ../helpers { log_of, log_text, minute_at, verdicts }
import ../logbook { parse_logbook }
import ../period { Period }

const from_noon = Period { start: minute_at("12:00") }

fn from_noon_to_one(k1abc: [Str], w2xyz: [Str]) -> Text {
  period = Period { ..from_noon, end: minute_at("13:00") }
  verdicts([log_of("K1ABC", k1abc), log_of("W2XYZ", w2xyz)], period)
}

test "I keep my credit if the other operator's clock puts the contact outside the period" {
  (ours, theirs) = each(("12:00", "11:59"), ("13:00", "13:01"))
  expect from_noon_to_one(
    ["{ours}, 20m, W2XYZ, 1, 7"],
    ["{theirs}, 20m, {each("K1ABC", "K1ABD")}, 7, {each("1", "2")}"],
  ) == "confirmed | outside"
}

test "an entry outside the period confirms only one" {
  expect from_noon_to_one(
    ["12:00, 20m, W2XYZ, 1, 7", "12:01, 20m, W2XYZ, 1, 7"],
    ["11:59, 20m, K1ABC, 7, 1"],
  ) == "confirmed duplicated | outside"
}

test "an entry outside the period doesn't take the credit of one inside, though it's closer" {
  (call, verdict) = each(("K1ABC", "confirmed"), ("K1ABD", "miscopied"))
  expect from_noon_to_one(
    ["11:59, 20m, W2XYZ, 1, 7", "12:04, 20m, W2XYZ, 1, 7"],
    ["12:00, 20m, {call}, 7, 1"],
  ) == "outside confirmed | {verdict}"
}

test "an entry doesn't give way to a twin outside the period" {
  expect from_noon_to_one(
    ["11:55, 20m, W2XYZ, MA, NY", "12:03, 20m, W2XYZ, MA, NY"],
    ["11:55, 20m, K1ABC, NY, MA", "12:03, 20m, K1ABD, NY, MA"],
  ) == "outside confirmed | outside miscopied"
}

test "an entry doesn't repeat one outside the period, even if that's paired" {
  (inside, outside) = each(("12:00", "11:59"), ("13:00", "13:01"))
  expect from_noon_to_one(
    ["{inside}, 20m, W2XYZ, 1, 9", "{outside}, 20m, W2XYZ, 1, 7"],
    ["{inside}, 20m, K1ABC, 7, 1"],
  ) == "absent outside | confirmed"
}

test "an exchange that's sent to another call outside the period isn't a serial" {
  expect from_noon_to_one(
    ["12:00, 20m, W2XYZ, 5, 4"],
    ["11:00, 20m, G4QQ, 4, 14", "12:01, 20m, N3QQ, 4, 5"],
  ) == "absent | outside uncheckable"
}

test "an entry is outside whatever else is wrong with it" {
  k1abc = parse_logbook(
    log_text("K1ABC", [
      "10:00, 20m, W2XYZ, 599 1, 599 9",
      "10:00, 20m, W2XYZ, 599 1, 599 9",
      "10:30, 40m, W2XYZ, 599 2, 599 2",
      "11:00, 20m, G4AAA, 599 3, 599 1",
    ]) + "2027-02-01 00:00, 15m, W2XYZ, 599 4, 599 2"
  )
  w2xyz = parse_logbook(
    log_text("W2XYZ", ["10:00, 20m, K1ABC, 599 1, 599 1"])
      + "2027-02-01 00:01, 15m, K1ABC, 599 2, 599 5"
  )
  expect verdicts([k1abc, w2xyz], from_noon)
    == "outside outside outside outside confirmed | outside miscopied"
}

test "a repeat of an entry outside the period isn't a duplicate" {
  k1abc = log_of("K1ABC", [
    "11:58, 20m, G4AAA, 599 5, 599 14",
    "12:01, 20m, G4AAA, 599 5, 599 14",
    "12:02, 20m, G4AAA, 599 5, 599 14",
  ])
  expect verdicts([k1abc], Period { ..from_noon, end: parse_minute("2027-01-03 11:59") })
    == "outside uncheckable duplicated"
}

test "a period gives no credit for someone else's contact" {
  k1abc = log_of("K1ABC", ["11:59, 20m, W2XYZ, 599 5, 599 4"])
  w2xyz = log_of("W2XYZ", ["11:59, 20m, K1ABC, 599 4, 599 5"])
  k1abd = log_of("K1ABD", ["12:00, 20m, W2XYZ, 599 5, 599 4"])
  expect verdicts([k1abc, w2xyz, k1abd], from_noon) == "outside | outside | absent"
}

test "a period doesn't cost a correct entry its credit" {
  k1abc = log_of("K1ABC", ["12:00, 20m, W2XYZ, 599 5, 599 4"])
  w2xyz = log_of("W2XYZ", ["11:59, 20m, K1ABC, 599 4, 599 5"])
  k1abd = log_of("K1ABD", ["12:00, 20m, W2XYZ, 599 5, 599 4"])
  w2xyy = log_of("W2XYY", ["12:01, 20m, K1ABC, 599 4, 599 5"])
  expect verdicts([k1abc, w2xyz, k1abd, w2xyy], from_noon)
    == "confirmed | outside | absent | absent"
}

test "a second chance doesn't break up a correct pair outside the period" {
  k1abc = log_of("K1ABC", [
    "11:56, 20m, W2XYZ, 599 1, 599 1",
    "11:59, 40m, W2XYZ, 599 2, 599 2",
    "12:00, 20m, W2XYZ, 599 3, 599 1",
  ])
  w2xyz = log_of("W2XYZ", [
    "11:56, 20m, K1ABC, 599 1, 599 1",
    "11:59, 40m, K1ABC, 599 2, 599 2",
    "12:01, 40m, K1ABC, 599 3, 599 2",
  ])
  k1abd = log_of("K1ABD", ["12:01, 40m, W2XYZ, 599 2, 599 3"])
  expect verdicts([k1abc, w2xyz, k1abd], from_noon)
    == "outside outside absent | outside outside miscopied | confirmed"
}
