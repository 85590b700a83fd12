// One entrant's log: a line that names the station, and then a line for each entry.
import ./entry { Entry, Unreadable, parse_entry, standard_call }

// An entrant's call sign names its report's file, so it's limited to what's safe there.
const max_station_size = 32

pub data Logbook { station: Text, entries: List<Entry>, unreadable: List<UnreadableLine> }

pub data UnreadableLine { line: Size, text: Text, problem: Unreadable }

pub table NotALog | reason: Str {
  no_header       | "it doesn't begin with a line such as CALLSIGN: K1ABC"
  bad_station     | "its call sign has to be 1 to 32 letters, digits or slashes"
  two_stations    | "it has CALLSIGN lines for two stations"
}

pub fn parse_logbook(bytes: [u8]) -> Logbook {
  lines = significant_lines(bytes)
  (_, first) = lines.first() else fail NotALog.no_header
  station = header_station(first) else fail NotALog.no_header
  if not is_station(station) { fail NotALog.bad_station }

  var log = Logbook { station, entries: [], unreadable: [] }
  for (line, text) in lines[1..] {
    // Logs that were joined by mistake would give one station the other's contacts.
    if header_station(text) is some(named) {
      if named != station { fail NotALog.two_stations }
      continue
    }

    entry = parse_entry(station, line, text) catch problem {
      log.unreadable.push(UnreadableLine { line, text, problem })
      continue
    }

    log.entries.push(entry)
  }

  mark_copies(edit log.entries)
  mark_serials(edit log.entries)
  log
}

fn mark_copies(edit entries: List<Entry>) {
  var seen = Set<Entry>()
  for edit entry in entries {
    content = Entry { ..entry, line: 0 }
    entry.is_copy = seen.has(content)
    seen.add(content)
  }
}

fn mark_serials(edit entries: List<Entry>) {
  var first_calls = Map<Text, Text>(), reused = Set<Text>()
  for entry in entries {
    if first_calls.get_or_insert(entry.sent, entry.call) != entry.call { reused.add(entry.sent) }
  }

  for edit entry in entries { entry.has_serial = not reused.has(entry.sent) }
}

// Returns the lines that aren't blank or comments, each with its number.
fn significant_lines(bytes: [u8]) -> List<(Size, Text)> {
  var lines = List<(Size, Text)>()
  for index, line in bytes.split('\n').list() {
    // If files were joined, a byte-order mark may come before a later CALLSIGN line too.
    trimmed = (line.strip_prefix("\u{feff}") else line).trim()
    if trimmed.is_empty() or trimmed.starts_with("#") { continue }
    lines.push((index + 1, decode(trimmed)))
  }

  lines
}

// Older logging programs write Latin-1, in which any bytes are valid.
fn decode(line: [u8]) -> Text {
  if line.utf8() is some(text) { return text }
  var text = ""
  for byte in line { text.push_char(Char(byte)) }
  text
}

fn header_station(line: Str) -> Text? {
  (key, some(value)) = line.cut(':') else return none
  if key.trim().equals_no_case_ascii("CALLSIGN") { standard_call(value) } else { none }
}

fn is_station(call: Str) -> Bool {
  1 <= call.size <= max_station_size
    and call.bytes.all(byte => byte.is_letter() or byte.is_digit() or byte == '/')
}
