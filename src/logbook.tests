import random

test "unreadable lines are set aside, and the rest are read" {
  log = parse_logbook("""
    # Winter sprint
    Callsign: k1abc/p

    2027-01-02 12:00, 20m, W2XYZ, 001, 007
    2027-01-02 12:01, 20m, N3QQ
    CALLSIGN: K1ABC/P
    2027-01-02 12:02, 40m, G4AAA, 003, 019
    """)

  expect log.station == "K1ABC/P"
  expect log.entries.map(entry => "{entry.line} {entry.call}") == ["4 W2XYZ", "7 G4AAA"]
  expect log.unreadable
    == [UnreadableLine { line: 5, text: "2027-01-02 12:01, 20m, N3QQ", problem: :field_count }]
}

test "a byte-order mark, CR LF and Latin-1 are accepted" {
  log = parse_logbook(concat([
    "\u{feff}CALLSIGN: K1ABC\r\n2027-01-02 12:00, 20m, DL1A, BOB, J",
    [0xf6],
    "rg\r\n",
  ]))

  expect log.entries.map(entry => entry.received) == ["JÖRG"]
}

test "a file has to name exactly one station" {
  expect parse_logbook(each("", "# nothing", "2027-01-02 12:00, 20m, W2XYZ, 1, 2")) fails :no_header
  expect parse_logbook("CALLSIGN: K1ABC\nCALLSIGN: W2XYZ") fails TwoStations { line: 2 }
}

test "a byte-order mark doesn't hide the second of two joined logs" {
  first = "\u{feff}CALLSIGN: K1ABC\r\n"
  expect parse_logbook(first + "\u{feff}CALLSIGN: W2XYZ\r\n") fails TwoStations { line: 2 }
  expect parse_logbook(first + first).unreadable.is_empty()
}

test "two joined logs are refused even if the first has no final newline" {
  first = "CALLSIGN: K1ABC\n2027-01-02 12:00, 20m, G4AAA, 1, 7"
  second = "CALLSIGN: W2XYZ\n2027-01-02 12:00, 20m, G4AAA, 4, 8\n"
  expect parse_logbook(first + second) fails TwoStations { line: 2 }
}

test "a comment that doesn't end with another station's CALLSIGN line stays a comment" {
  comment = each(
    "#CALLSIGN: K1OLD",
    " ## #\t\u{a0}callsign : K1OLD",
    "# 73CALLSIGN: k1abc",
    "# About my callsign: it's new.",
    "# Operator: K1OLD",
  )
  expect parse_logbook("CALLSIGN: K1ABC\n{comment}") == parse_logbook("CALLSIGN: K1ABC")
}

test "a commented-out CALLSIGN line doesn't hide one that's joined to it" {
  joint = each("# CALLSIGN: K1OLD", "# CALLSIGN:", "#\u{feff}")
  expect parse_logbook("CALLSIGN: K1ABC\n{joint}CALLSIGN: G4AAA") fails TwoStations { line: 2 }
}

test "a station's call sign can't name another file" {
  call = each("", "../K1ABC", "K1ABC_P", "K".repeat(33))
  expect parse_logbook("CALLSIGN: {call}") fails :bad_station
}

table Line   | text: Str {
  readable   | "2027-01-02 12:00, 20m, W2XYZ, 1, 2"
  unreadable | "2027-01-02 12:00, 20m"
  comment    | " # a remark"
  blank      | " "
}

test "every line is accounted for under its own number" (lines: List<Line>) {
  log = parse_logbook("CALLSIGN: K1ABC\n" + lines.map(line => line.text).join("\n"))
  for index, line in lines {
    expect log.entries.count(entry => entry.line == index + 2) == Int(line is :readable)
    expect log.unreadable.count(bad => bad.line == index + 2) == Int(line is :unreadable)
  }
}

table LineEnd | text: Str {
  lf          | "\n"
  cr_lf       | "\r\n"
  cr          | "\r"
}

test "a log reads the same with any mixture of line ends" (lines: List<(LineEnd, Line)>) {
  plain = "CALLSIGN: K1ABC" + lines.map(((_, line)) => "\n{line.text}").join("")
  mixed = "CALLSIGN: K1ABC" + lines.map(((end, line)) => "{end.text}{line.text}").join("")
  expect parse_logbook(mixed + each("", "\n", "\r\n", "\r")) == parse_logbook(plain)
}

fn log_file(station: Str, lines: [Line], start: Str, newline: Str) -> Text {
  "{start}Callsign : {station}" + lines.map(line => "{newline}{line.text}").join("")
}

test "two stations' logs are never read as one" (first: List<Line>, second: List<Line>) {
  for start in ["", "\u{feff}", "# a remark\n"] {
    for newline in LineEnd.all.map(end => end.text) {
      for ending in ["", " ", newline] {
        ours = log_file("K1ABC", first, start, newline) + ending
        expect parse_logbook(ours).station == "K1ABC"
        joined = ours + log_file("W2XYZ", second, start, newline)
        if first.is_empty() and ending != newline {
          expect parse_logbook(joined) fails NotALog.bad_station
        } else {
          expect parse_logbook(joined) fails TwoStations(_)
        }
      }
    }
  }
}

test "no words in a last comment hide a joined log" (before: List<u8>, after: List<u8>) {
  word = each("73", "CALLSIGN: K1OLD", "CALLSIGN: K1ABC", "12:00", "Jörg")
  comment = concat(["#", before, word, after]).filter(byte => byte != '\n' and byte != '\r')
  second = log_file("W2XYZ", [:readable], each("", "\u{feff}"), "\n")
  expect parse_logbook(concat(["CALLSIGN: K1ABC\n", comment, second])) fails TwoStations { line: 2 }
}

const qso = "QSO: 14025 CW 2027-01-02 1200 K1ABC 599 1 W2XYZ 599 7"

test "a Cabrillo log's headers are skipped, wherever they are" {
  log = parse_logbook("""
    # sent by mail

    Start-of-log : 3.0
    {qso}
    X-2ND-OP:
    thanks to all: 73
    : 73
    END-OF-LOG:
    {qso.replace("QSO: ", "qso :")}
    callsign: k1abc
    """)

  expect log.station == "K1ABC" and log.format == :cabrillo
  expect log.entries.map(entry => entry.line) == [4, 9]
  expect log.unreadable.map(bad => (bad.line, bad.problem)) == [(6, :no_tag), (7, :no_tag)]
}

test "only its first line makes a log Cabrillo" {
  log = parse_logbook("CALLSIGN: K1ABC\nSTART-OF-LOG: 3.0\n{qso}")
  expect log.format == :plain and log.unreadable.size == 2
}

test "a Cabrillo log needs a CALLSIGN line of its own" {
  line = each(qso, "END-OF-LOG:CALLSIGN: K1ABC", "# CALLSIGN: K1ABC", "X-CALLSIGN: K1ABC")
  expect parse_logbook("START-OF-LOG:\n{line}") fails :no_station
  expect parse_logbook("START-OF-LOG:\nCALLSIGN: ../K1ABC") fails :bad_station
}

test "a second station in a Cabrillo log is refused" {
  joint = each("", qso, "END-OF-LOG:", "end-of-log: \u{feff}", "# 73", "73 ")
  expect parse_logbook("START-OF-LOG:\nCALLSIGN: K1ABC\n{joint}CALLSIGN: G4AAA") fails TwoStations {
    line: 3,
  }
}

test "other headers name no station" {
  header = each("SOAPBOX: my old ", "START-OF-LOG: 3.0", "X-")
  log = parse_logbook("START-OF-LOG:\n{header}CALLSIGN: K1OLD\nCALLSIGN: K1ABC")
  expect log.station == "K1ABC" and log.unreadable.is_empty()
}

table OwnCall | text: Str {
  exact       | "K1ABC"
  lower_case  | "k1aBc"
  slip        | "K1ABD"
  portable    | "K1ABC/P"
  shorter     | "K1AB"
}

data Qso { own_call: OwnCall, is_unclaimed: Bool, is_readable: Bool }

fn Qso.text(self) -> Text {
  tag = if @is_unclaimed { "X-QSO" } else { "QSO" }
  frequency = if @is_readable { 14_025 } else { 9999 }
  "{tag}: {frequency} CW 2027-01-02 1200 {@own_call.text} 599 1 K1ABC 599 7"
}

test "a Cabrillo log is refused just if it has entries, and none is its station's" (
  qsos: List<Qso>,
) {
  var lines = qsos.map(entry => entry.text())
  lines.insert(each(0, lines.size), "CALLSIGN: {each("K1ABC", "k1abc")}")
  text = "START-OF-LOG: 3.0\n{lines.join("\n")}"

  own_calls = qsos.filter(entry => entry.is_readable).map(entry => entry.own_call)
  if own_calls.is_empty() or own_calls.has(:exact) or own_calls.has(:lower_case) {
    expect parse_logbook(text).entries.size == own_calls.size
  } else {
    expect parse_logbook(text) fails WrongStation(wrong)
      and wrong == WrongStation { station: "K1ABC", own_call: own_calls[0].text }
  }
}

table Opening  | text: Str {
  mistyped_tag | "QS0:"
  lost_hyphen  | "xqso :"
  like_qtc     | "X-QTC:"
  no_tag       | "QSO"
  start_of_log | "START-OF-LOG: 3.0QSO:"
  end_of_log   | "END-OF-LOG:QSO:"
  soapbox      | "SOAPBOX: My call: K1ABCX-QSO:"
  entry        | "{qso}QSO:"
  bare_entry   | "X-QSO: 14025 CW 2027-01-02 1200 K1ABC 599 1 W2XYZ"
}

test "a contact is unreadable, whatever takes the place of its tag" (opening: Opening, seed: u64) {
  var rng = random.new(seed)
  mode = ["CW", "ph", "Fm", "DG", "ry"][rng.below(5)]
  day = "{rng.below(10_000).zero_pad(4)}-{rng.below(40).zero_pad(2)}-{rng.below(40).zero_pad(2)}"
  contact = "{mode} {day} {rng.below(10_000).zero_pad(4)}"
  frequency = if opening is :mistyped_tag and rng.below(2) == 0 { "" } else { " 7025 " }
  words = frequency + contact + ["", " K1ABC", " K1ABC 599 2 G4AAA 599 8 1"][rng.below(3)]
  line = opening.text + words.replace(" ", [" ", "\t", "  ", "\u{a0}"][rng.below(4)])

  log = parse_logbook("START-OF-LOG:\nCALLSIGN: K1ABC\n{line}\n{qso}")
  problem: Unreadable = if opening is :no_tag { :no_tag } else { :stray_contact }
  expect log.unreadable.map(bad => (bad.line, bad.problem)) == [(3, problem)]
  expect log.entries.map(entry => entry.line) == [4]
}

test "a comment or a QTC may hold a contact, and a header may come close" {
  line = each(
    "# {qso}",
    "qtc : 14025 CW 2027-01-02 1201 W2XYZ 001/1 K1ABC 1100 G4AAA 12",
    "SOAPBOX: CW from 2027-01-02 1200",
    "SOAPBOX: SSB 2027-01-02 1200",
    "SOAPBOX: CW 2027/01/02 1200",
    "SOAPBOX: CW 2027-01-02 12:00",
    "SOAPBOX: CW 2027-01-02 1200Z",
    "CW: 2027-01-02 1200",
  )
  expect parse_logbook("START-OF-LOG:\nCALLSIGN: K1ABC\n{line}")
    == parse_logbook("START-OF-LOG:\nCALLSIGN: K1ABC")
}

test "a contact that's run on to a CALLSIGN line gets the file refused" {
  expect parse_logbook("START-OF-LOG:\nCALLSIGN: K1ABC{qso}") fails :bad_station
  expect parse_logbook("START-OF-LOG:\nCALLSIGN: K1ABC\nCALLSIGN: K1ABC{qso}") fails TwoStations(_)
}
