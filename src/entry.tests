fn parse(text: Str) -> Entry { parse_entry("K1ABC", 7, text) }

test "an entry is read in a standard spelling" {
  expect parse(" 1970-01-02  01:05 ,20 M, w2xyz/p ,599  001,\t5nn 000 jörg ") == Entry {
    station: "K1ABC",
    line: 7,
    minute: 1505,
    band: "20m",
    call: "W2XYZ/P",
    sent: "599 1",
    received: "5NN 0 JÖRG",
  }
}

test "other kinds of space, separate accents and lowercase letters make no difference" {
  line = "2027-01-02 12:00, 20 m, KØAB /P, 599 007, JÖRG"
  (usual, other) = each((" ", "\u{a0}"), (" ", "\u{3000}"), ("Ö", "o\u{308}"), ("Ø", "ø"))
  expect parse(line.replace(usual, other)) == parse(line)
}

test "what was copied may be garbled or blank" {
  expect parse("2027-01-02 12:00, 20m, W2?Y*, 1, ?").call == "W2?Y*"
  expect parse("2027-01-02 12:00, 20m, , 1,").received == ""
}

test "an unreadable line says what's wrong" {
  expect parse("2027-01-02 12:00, 20m, W2XYZ, 1") fails :field_count
  expect parse("2027-01-02 12:00, 20m, W2XYZ, 599, 1, 599, 2") fails :field_count
  expect parse("2027-01-02 12:00, 20m, W2XYZ, , 2") fails :nothing_sent

  when = each("2027-02-29 12:00", "2027-01-02 24:00", "2027-01-02 12:00:30", "12:00", "")
  expect parse("{when}, 20m, W2XYZ, 1, 2") fails :bad_time
}

test parse_band {
  "160m"  => "160m"
  "1.25M" => "1.25m"
  "70 cm" => "70cm"
  "20"    => none
  "14MHz" => none
  "m"     => none
  "2..m"  => none
  ""      => none
}

type Micrometers = Int where 1 <= it <= 3_000_000_000

// A length in each unit, with and without spare zeros.
fn spellings(length: Micrometers) -> List<Text> {
  [("m", 6), ("cm", 4), ("mm", 3)].flat_map(((unit, places)) => {
    number = "{length / 10.pow(places)}.{(length % 10.pow(places)).zero_pad(places)}"
    ["{number}{unit}", "0{number}0{unit}", "{number.without_trailing_zeros()}{unit}"]
  })
}

test "two bands are equal just when their wavelengths are" (a: Micrometers, b: Micrometers) {
  for ours in spellings(a) {
    band = parse_band(ours)
    expect band is some(standard) and spellings(a).has(standard)
    for theirs in spellings(a) { expect parse_band(theirs) == band }
    for theirs in spellings(b) { expect (parse_band(theirs) == band) == (a == b) }
  }
}

test without_leading_zeros {
  "007" => "7"
  "000" => "0"
  "100" => "100"
  "01A" => "01A"
}

test "a time reads back as it's written" (minute: Minute) {
  expect parse_minute(format_minute(minute)) == minute
}
