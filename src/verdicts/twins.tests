// When an entry gives way to a twin.
import ../helpers { two_logs }

test "a contact that's logged twice isn't confirmed again by a similar call" {
  again = each("12:01, 20m, W2XYZ, 1, NY", "12:01, 20m, W2XYZ, 2, NY")
  expect two_logs(
    ["12:00, 20m, W2XYZ, 1, NY", again],
    ["12:00, 20m, K1ABC, NY, 1", "12:03, 20m, K1AXY, NY, {each("1", "345")}"],
  ) == "confirmed duplicated | confirmed uncheckable"
}

test "a contact that's logged twice earns credit once if its call was miscopied" {
  expect two_logs(
    ["12:00, 20m, W2XYZ, 1, NY", "12:01, 20m, W2XYZ, 1, NY"],
    ["12:00, 20m, K1ABD, NY, 1", "12:03, 20m, K1AXY, NY, 345"],
  ) == "confirmed duplicated | miscopied uncheckable"
}

test "a second contact keeps its credit if an exchange tells it from the first" {
  (sent, received) = each(("2", "NY"), ("1", "NJ"))
  expect two_logs(
    ["12:00, 20m, W2XYZ, 1, NY", "12:01, 20m, W2XYZ, {sent}, {received}"],
    ["12:00, 20m, K1ABC, NY, 1", "12:01, 20m, K1ABD, {received}, {sent}"],
  ) == "confirmed confirmed | confirmed miscopied"
}

test "a second contact keeps its credit if no one entry is within the tolerance of both" {
  (time, expected) = each(
    ("12:10", "confirmed duplicated | confirmed uncheckable"),
    ("12:11", "confirmed confirmed | confirmed miscopied"),
  )
  expect two_logs(
    ["12:00, 20m, W2XYZ, MA, NY", "{time}, 20m, W2XYZ, MA, NY"],
    ["12:00, 20m, K1ABC, NY, MA", "{time}, 20m, K1ABD, NY, MA"],
  ) == expected
}

test "an entry still gives way to a twin that's confirmed" {
  expect two_logs(
    ["12:00, 20m, W2XYZ, 599 5, 599 5", "12:01, 20m, W2XYZ, 599 5, 599 5"],
    ["12:00, 20m, K1ABC, 599 5, 599 5", "12:02, 20m, K1AXY, 599 5, 599 5"],
  ) == "confirmed duplicated | confirmed uncheckable"
}
