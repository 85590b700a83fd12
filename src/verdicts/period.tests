// Entries outside the contest's period.
import ../helpers { log_of, minute_at, verdicts }
import ../period { Period }

fn from_noon_to_one(k1abc: [Str], w2xyz: [Str]) -> Text {
  period = Period { start: minute_at("12:00"), end: minute_at("13:00") }
  verdicts([log_of("K1ABC", k1abc), log_of("W2XYZ", w2xyz)], period)
}

test "I keep my credit if the other operator's clock puts the contact outside the period" {
  (ours, theirs) = each(("12:00", "11:59"), ("13:00", "13:01"))
  expect from_noon_to_one(
    ["{ours}, 20m, W2XYZ, 1, 7"],
    ["{theirs}, 20m, {each("K1ABC", "K1ABD")}, 7, {each("1", "2")}"],
  ) == "confirmed | outside"
}

test "an entry outside the period confirms only one" {
  expect from_noon_to_one(
    ["12:00, 20m, W2XYZ, 1, 7", "12:01, 20m, W2XYZ, 1, 7"],
    ["11:59, 20m, K1ABC, 7, 1"],
  ) == "confirmed duplicated | outside"
}

test "an entry outside the period doesn't take the credit of one inside, though it's closer" {
  (call, verdict) = each(("K1ABC", "confirmed"), ("K1ABD", "miscopied"))
  expect from_noon_to_one(
    ["11:59, 20m, W2XYZ, 1, 7", "12:04, 20m, W2XYZ, 1, 7"],
    ["12:00, 20m, {call}, 7, 1"],
  ) == "outside confirmed | {verdict}"
}

test "an entry doesn't give way to a twin outside the period" {
  expect from_noon_to_one(
    ["11:55, 20m, W2XYZ, MA, NY", "12:03, 20m, W2XYZ, MA, NY"],
    ["11:55, 20m, K1ABC, NY, MA", "12:03, 20m, K1ABD, NY, MA"],
  ) == "outside confirmed | outside miscopied"
}

test "an entry doesn't repeat one outside the period, even if that's paired" {
  (inside, outside) = each(("12:00", "11:59"), ("13:00", "13:01"))
  expect from_noon_to_one(
    ["{inside}, 20m, W2XYZ, 1, 9", "{outside}, 20m, W2XYZ, 1, 7"],
    ["{inside}, 20m, K1ABC, 7, 1"],
  ) == "absent outside | confirmed"
}

test "an exchange that's sent to another call outside the period isn't a serial" {
  expect from_noon_to_one(
    ["12:00, 20m, W2XYZ, 5, 4"],
    ["11:00, 20m, G4QQ, 4, 14", "12:01, 20m, N3QQ, 4, 5"],
  ) == "absent | outside uncheckable"
}
