// Contacts that each log has at most once, with the right call.
import ../helpers { two_logs }

test "entries that agree confirm each other" {
  expect two_logs(["12:00, 20m, w2xyz, 001, 007"], ["12:02, 20M, K1ABC, 7, 1"])
    == "confirmed | confirmed"
}

test "a band is the same however its wavelength is written" {
  (ours, theirs) = each(("20m", "20.0m"), ("40m", "040m"), ("70cm", "0.7m"))
  expect two_logs(["12:00, {ours}, W2XYZ, 1, 7"], ["12:00, {theirs}, K1ABC, 7, 1"])
    == "confirmed | confirmed"
}

test "how the other log's text is encoded costs me nothing" {
  sent = each("JÖRG\u{a0}7", "JO\u{308}RG 7")
  expect two_logs(["12:00, 20m, W2XYZ, 1, JÖRG 7"], ["12:00, 20m, K1ABC, {sent}, 1"])
    == "confirmed | confirmed"
}

test "a miscopied exchange costs only the operator who copied it" {
  expect two_logs(["12:00, 20m, W2XYZ, 1, 7"], ["12:00, 20m, K1ABC, 7, {each("2", "")}"])
    == "confirmed | miscopied"
  expect two_logs(["12:00, 20m, W2XYZ, 1, 8"], ["12:00, 20m, K1ABC, 7, 2"])
    == "miscopied | miscopied"
}

test "zeros before a word with a letter are a miscopy, and so is a remark after the entry" {
  expect two_logs(
    [
      "12:00, 0.7m, w2xyz, 599 001, 599 007",
      "13:00, 20m, W2XYZ, 1A, 002B",
      "14:00, 40m, W2XYZ, 599 3, 599 9 # loud",
    ],
    [
      "12:00, 70 CM, K1ABC, 599 7, 599 1",
      "13:00, 20m, K1ABC, 2B, 1A",
      "14:00, 40m, K1ABC, 599 9, 599 3",
    ],
  ) == "confirmed miscopied miscopied | confirmed confirmed confirmed"
}

test "a contact is absent if the other station sent a log, even an empty one" {
  expect two_logs(["12:00, 20m, W2XYZ, 1, 7", "12:01, 20m, N3QQ, 2, 4"], [])
    == "absent uncheckable | "
}

test "a contest may have no entries" { expect two_logs([], []) == " | " }
