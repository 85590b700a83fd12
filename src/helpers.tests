import ./contest { cross_check }
import ./entry { Minute, minute_of }
import ./logbook { Logbook, parse_logbook }
import ./period { Period, all_time }

// A log whose entries are all on one day, so that each begins with just its time.
pub fn log_text(station: Str, entries: [Str]) -> Text {
  "CALLSIGN: {station}\n" + entries.map(entry => "2027-01-02 {entry}\n").join("")
}

// A time on the day of these logs.
pub fn minute_at(clock: Str) -> Minute { minute_of("2027-01-02", clock) else panic("it's a time") }

pub fn log_of(station: Str, entries: [Str]) -> Logbook { parse_logbook(log_text(station, entries)) }

pub fn cabrillo_text(station: Str, lines: [Str]) -> Text {
  "START-OF-LOG: 3.0\nCALLSIGN: {station}\n{lines.map(line => "{line}\n").join("")}END-OF-LOG:\n"
}

// Each entry is a QSO line with no frequency, date or own call, as in "QSO: CW 1200 1 W2XYZ 7".
pub fn cabrillo_log(station: Str, entries: [Str]) -> Logbook {
  lines = entries.map(entry => {
    words = entry.words().list()
    "{words[0]} 14025 {words[1]} 2027-01-02 {words[2]} {station} {words[3..].join(" ")}"
  })

  parse_logbook(cabrillo_text(station, lines.map(line => line[..])), exchange_words: 1)
}

// The verdicts of each log in the order of its lines, with a bar between logs.
pub fn verdicts(logs: [Logbook], period: Period = all_time) -> Text {
  outcome = cross_check(logs.map(log => log.for_period(period)), 5, period)
  names = outcome.verdicts.map(verdict => copy "{verdict}".cut('(').0.trim_prefix(":"))
  logs.map(log => outcome.indexes_of(log).map(index => names[index]).join(" ")).join(" | ")
}

pub fn two_logs(k1abc: [Str], w2xyz: [Str]) -> Text {
  verdicts([log_of("K1ABC", k1abc), log_of("W2XYZ", w2xyz)])
}
