import ./logbook { Logbook, parse_logbook }

// A log whose entries are all on one day, so that each begins with just its time.
pub fn log_text(station: Str, entries: [Str]) -> Text {
  "CALLSIGN: {station}\n" + entries.map(entry => "2027-01-02 {entry}\n").join("")
}

pub fn log_of(station: Str, entries: [Str]) -> Logbook { parse_logbook(log_text(station, entries)) }
