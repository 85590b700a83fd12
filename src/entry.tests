fn parse(text: Str) -> Entry { parse_entry("K1ABC", 7, text) }

test "an entry is read in a standard spelling" {
  expect parse(" 1970-01-02  01:05 ,20 M, w2xyz/p ,599  001,\t5nn 000 jörg ") == Entry {
    station: "K1ABC",
    line: 7,
    minute: 1505,
    band: "20m",
    call: "W2XYZ/P",
    sent: "599 1",
    received: "5NN 0 JÖRG",
  }
}

test "what was copied may be garbled or blank" {
  expect parse("2027-01-02 12:00, 20m, W2?Y*, 1, ?").call == "W2?Y*"
  expect parse("2027-01-02 12:00, 20m, , 1,").received == ""
}

test "an unreadable line says what's wrong" {
  expect parse("2027-01-02 12:00, 20m, W2XYZ, 1") fails :field_count
  expect parse("2027-01-02 12:00, 20m, W2XYZ, 599, 1, 599, 2") fails :field_count
  expect parse("2027-01-02 12:00, 20m, W2XYZ, , 2") fails :nothing_sent

  when = each("2027-02-29 12:00", "2027-01-02 24:00", "2027-01-02 12:00:30", "12:00", "")
  expect parse("{when}, 20m, W2XYZ, 1, 2") fails :bad_time
}

test parse_band {
  "160m"  => "160m"
  "1.25M" => "1.25m"
  "70 cm" => "70cm"
  "20"    => none
  "14MHz" => none
  "m"     => none
  "2..m"  => none
  ""      => none
}

test without_leading_zeros {
  "007" => "7"
  "000" => "0"
  "100" => "100"
  "01A" => "01A"
}

test "a time reads back as it's written" (minute: Minute) {
  expect parse_minute(format_minute(minute)) == minute
}
