// Entries in different modes.
import ../helpers { cabrillo_text, log_of, verdicts }
import ../logbook { parse_logbook }

test "entries in different modes are different contacts" {
  k1abc = parse_logbook(
    cabrillo_text("K1ABC", [
      "QSO: 50 CW 2027-01-02 1200 K1ABC FN42 W2XYZ FN20",
      "QSO: 50 PH 2027-01-02 1200 K1ABC FN42 W2XYZ FN20",
      "QSO: 144 FM 2027-01-02 1300 K1ABC FN42 W2XYZ FN20",
      "QSO: 144 CW 2027-01-02 1301 K1ABC FN42 W2XYZ FN20",
      "QSO: 432 RY 2027-01-02 1400 K1ABC FN42 W2XYZ FN20",
      "QSO: 222 CW 2027-01-02 1500 K1ABC FN42 W2XYZ FN20",
      "QSO: 1.2G CW 2027-01-02 1600 K1ABC FN42 N3QQ FM19",
      "QSO: 1.2G PH 2027-01-02 1601 K1ABC FN42 N3QQ FM19",
    ]),
    exchange_words: 1,
  )
  w2xyz = parse_logbook(
    cabrillo_text("W2XYZ", [
      "QSO: 50090 CW 2027-01-02 1200 W2XYZ FN20 K1ABC FN42",
      "QSO: 50 PH 2027-01-02 1200 W2XYZ FN20 K1ABC FN42",
      "QSO: 144200 PH 2027-01-02 1300 W2XYZ FN20 K1ABC FN42",
      "QSO: 432 DG 2027-01-02 1400 W2XYZ FN20 K1ABC FN42",
      "QSO: 222 PH 2027-01-02 1500 W2XYZ FN20 K1ABC FN42",
    ]),
    exchange_words: 1,
  )
  n3qq = log_of("N3QQ", ["16:00, 23cm, K1ABC, FM19, FN42"])
  expect verdicts([k1abc, w2xyz, n3qq])
    == "confirmed confirmed confirmed absent confirmed absent confirmed absent"
      + " | confirmed confirmed confirmed confirmed absent | confirmed"
}

test "entries in different modes aren't twins" {
  k1abc = parse_logbook(cabrillo_text("K1ABC", [
    "QSO: 14025 CW 2027-01-02 1200 K1ABC ANN MA W2XYZ BOB NY",
    "QSO: 14250 PH 2027-01-02 1202 K1ABC ANN MA W2XYZ BOB NY",
    "QSO: 7025 CW 2027-01-02 1300 K1ABC ANN MA W2XYZ BOB NY",
    "QSO: 7025 CW 2027-01-02 1302 K1ABC ANN MA W2XYZ BOB NY",
  ]))
  w2xyz = parse_logbook(cabrillo_text("W2XYZ", [
    "QSO: 14025 CW 2027-01-02 1200 W2XYZ BOB NY K1ABC ANN MA",
    "QSO: 14250 PH 2027-01-02 1202 W2XYZ BOB NY K1ABD ANN MA",
    "QSO: 7025 CW 2027-01-02 1300 W2XYZ BOB NY K1ABC ANN MA",
    "QSO: 7025 CW 2027-01-02 1302 W2XYZ BOB NY K1ABD ANN MA",
  ]))
  expect verdicts([k1abc, w2xyz])
    == "confirmed confirmed confirmed duplicated | confirmed miscopied confirmed uncheckable"
}
