import ./entry { parse_entry }

fn parse(text: Str, exchange_words: ExchangeWords = 2) -> Entry {
  parse_qso("K1ABC", 7, text, exchange_words).entry
}

test "a QSO reads as its plain entry does, but for the mode" {
  plain = parse_entry("K1ABC", 7, "2027-01-02 01:05, 20m, W2XYZ/P, 599 1, 5NN JÖRG")
  expect parse(" 14025\tcw 2027-01-02  0105 N0ONE 599\u{a0}001 w2xyz/p 5nn jo\u{308}rg")
    == Entry { ..plain, mode: cw }
}

fn received(words: Str) -> Text {
  parse("14025 CW 2027-01-02 1200 K1ABC 599 1 W2XYZ {words}").received
}

test received {
  ""          => ""
  "1"         => "1"
  "599 1"     => "599 1"
  "599 7 0"   => "599 7"
  "599 7 1"   => "599 7"
  "599 7 2"   => "599 7 2"
  "599 7 10"  => "599 7 10"
  "599 7 01"  => "599 7 1"
  "599 7 0 1" => "599 7 0 1"
  "599, 7"    => "599, 7"
}

test "the exchange's length says where the call is" {
  line = "50 CW 2027-01-02 1200 K1ABC A B C 1"
  (length, expected) = each((1, "A|B|C"), (2, "A B|C|1"), (3, "A B C|1|"))
  entry = parse(line, length)
  expect "{entry.sent}|{entry.call}|{entry.received}" == expected
  expect parse(line, each(4, Int.max_value())) fails :no_call
}

test "FM is phone, and RY is digital" {
  (name, mode) = each(("CW", cw), ("PH", phone), ("fm", phone), ("DG", digital), ("Ry", digital))
  expect parse("50 {name} 2027-01-02 1200 K1ABC 59 1 W2XYZ").mode == mode
}

test "an unreadable QSO says what's wrong" {
  expect parse(each("", "14025 CW", "14025 CW 2027-01-02 1200 K1ABC 599 1")) fails :no_call
  expect parse("20m CW 2027-01-02 1200 K1ABC 599 1 W2XYZ") fails :bad_frequency
  expect parse("14025 SSB 2027-01-02 1200 K1ABC 599 1 W2XYZ") fails :bad_mode
  expect parse("14025 CW 2027-02-29 1200 K1ABC 599 1 W2XYZ") fails :bad_qso_time

  clock = each("2400", "1260", "900", "12:00", "120000", "+900", "1é0")
  expect parse("14025 CW 2027-01-02 {clock} K1ABC 599 1 W2XYZ") fails :bad_qso_time
}

// A band that was spelled any other way would match no plain entry.
fn plain_band(band: Str) -> Text {
  parse_entry("K1ABC", 7, "2027-01-02 12:00, {band}, W2XYZ, 1, 7").band
}

test "a band includes its ends, and nothing beyond them" {
  (low, high, band) = each(
    (1800, 2000, "160m"),
    (3500, 4000, "80m"),
    (7000, 7300, "40m"),
    (14_000, 14_350, "20m"),
    (21_000, 21_450, "15m"),
    (28_000, 29_700, "10m"),
    (50_000, 54_000, "6m"),
    (144_000, 148_000, "2m"),
  )
  for inside in ["{low}", "0{low}.5", "{high - 1}.999", "{high}", "{high}.000"] {
    expect parse_frequency(inside) == plain_band(band)
  }

  for outside in ["{low - 1}", "{low - 1}.999", "{high}.{"0".repeat(30)}1", "{high + 1}"] {
    expect parse_frequency(outside) is none
  }
}

test "a band may be given by its name" {
  names = "50 70 144 222 432 902 1.2G 2.3g 3.4G 5.7G 10G".words().list()
  for at, band in "6m 4m 2m 1.25m 70cm 33cm 23cm 13cm 9cm 6cm 3cm".words().list() {
    expect parse_frequency(names[at]) == plain_band(band)
  }
}

test "a frequency is just digits and decimals" {
  word = each("+7000", "7e3", "7000.", ".5", "7000.1.2", "7000.x", "50.0", "9223372036854775807.5")
  expect parse_frequency(word) is none
}
