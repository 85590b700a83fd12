// Contacts that are logged more than once.
import ../helpers { two_logs }

test "a contact that's logged twice earns credit once" {
  again = each("12:00, 20m, W2XYZ, 1, 7", "12:01, 20m, W2XYZ, 2, 7", "18:00, 20m, W2XYZ, 1, 7")
  expect two_logs(["12:00, 20m, W2XYZ, 1, 7", again], ["12:00, 20m, K1ABC, 7, 1"])
    == "confirmed duplicated | confirmed"
}

test "a line that's doubled in both logs earns credit once" {
  ours = "12:00, 20m, W2XYZ, 1, 7"
  theirs = "12:00, 20m, K1ABC, 7, 1"
  expect two_logs([ours, ours], [theirs, theirs]) == "confirmed duplicated | confirmed duplicated"
}

test "a corrected entry gets the credit, and the first try is the duplicate" {
  expect two_logs(
    ["12:00, 20m, W2XYZ, 1, 9", "12:01, 20m, W2XYZ, 1, 7"],
    ["12:00, 20m, K1ABC, 7, 1"],
  ) == "duplicated confirmed | confirmed"
}

test "a later contact, or one on another band, isn't a duplicate" {
  again = each("18:00, 20m, W2XYZ, 2, 8", "12:00, 40m, W2XYZ, 1, 7")
  expect two_logs(["12:00, 20m, W2XYZ, 1, 7", again], ["12:00, 20m, K1ABC, 7, 1"])
    == "confirmed absent | confirmed"
}

test "an uncheckable contact can be duplicated too" {
  expect two_logs(["12:01, 20m, N3QQ, 2, 7", "12:00, 20m, N3QQ, 1, 7"], [])
    == "duplicated uncheckable | "
}

test "a doubled line with a miscopied call confirms a contact once" {
  theirs = "12:00, 20m, K1ABD, 7, 1"
  again = each("12:00", "12:01")
  expect two_logs(["12:00, 20m, W2XYZ, 1, 7", "{again}, 20m, W2XYZ, 1, 7"], [theirs, theirs])
    == "confirmed duplicated | miscopied duplicated"
}
