// One entrant's log: a line that names the station, and a line for each entry.
import ./cabrillo {
  ExchangeWords, has_own_call, holds_contact_after_tag, tag_of, usual_exchange_words,
}
import ./callsign_line { is_valid_station }
import ./entry { Entry, Unreadable, parse_entry, standard_call }
import ./marks { are_marks_right, is_one_log, mark }
import ./period { Period }

pub type Format = plain | cabrillo

pub type Logbook {
  pub readonly station: Text,
  pub readonly format: Format,
  pub readonly entries: List<Entry>,
  pub readonly unreadable: List<UnreadableLine>,
}
  claim every entry in @entries { entry.station == @station }
  claim is_one_log(@entries)
  claim are_marks_right(@entries)

pub Logbook is Equal

pub data UnreadableLine { line: Size, text: Text, problem: Unreadable }

pub table NotALog | reason: Str {
  no_header       | "it doesn't begin with a line such as CALLSIGN: K1ABC"
  no_station      | "it has no line such as CALLSIGN: K1ABC"
  bad_station     | "its call sign has to be 1 to 32 letters, digits or slashes"
}

// The line is the first that names another station than the log's own.
pub data TwoStations { line: Size }

// No entry gives the log's station as its own call. This is what the first gives.
pub data WrongStation { station: Text, own_call: Text }

pub spec fn are_from_different_stations(logs: [Logbook]) -> Bool {
  every at, log in logs {
    every before in 0..at { logs[before].station != log.station }
  }
}

pub spec fn is_marked_for(entries: [Entry], period: Period) -> Bool {
  every entry in entries { entry.is_outside == period.leaves_out(entry.minute) }
}

pub spec fn are_for_period(logs: [Logbook], period: Period) -> Bool {
  every log in logs { is_marked_for(log.entries, period) }
}

spec fn times_listed(line: Int, entries: [Entry], unreadable: [UnreadableLine]) -> Int {
  entries.count(entry => entry.line == line) + unreadable.count(bad => bad.line == line)
}

spec fn is_entry_line(text: Str, format: Format) -> Bool {
  if is_comment(text) { return false }
  if format is :plain { return callsign_line.parse(text) is none }
  tag_of(text) is none | some(:qso | :x_qso)
    or (holds_contact_after_tag(text) and tag_of(text) is not some(:qtc))
}

// Whether one of the entries is on a line that gives this station as its own call.
spec fn is_signed_by(station: Text, entries: [Entry], lines: [(Size, Text)]) -> Bool {
  any call: Str {
    is_an_own_call(call, entries, lines) and standard_call(call) == station
  }
}

spec fn is_an_own_call(call: Str, entries: [Entry], lines: [(Size, Text)]) -> Bool {
  any (line, text) in lines {
    has_own_call(text, call) and any entry in entries { entry.line == line }
  }
}

spec fn are_in_order(lines: [(Size, Text)]) -> Bool {
  every at, (line, _) in lines {
    every before in 0..at { lines[before].0 < line }
  }
}

pub fn parse_logbook(bytes: [u8], exchange_words: ExchangeWords = usual_exchange_words) -> Logbook {
  // Each line that isn't a comment, a CALLSIGN line or one that Cabrillo skips is either an entry
  // or unreadable, under its own number.
  claim if succeeds {
    every (line, text) in numbered_lines(bytes) {
      times_listed(line, result.entries, result.unreadable)
        == Int(is_entry_line(text, result.format))
    }
  }

  // A Cabrillo line that holds a contact is never skipped, unless it's a comment or a QTC.
  claim if succeeds and result.format is :cabrillo {
    every (line, text) in numbered_lines(bytes) {
      if holds_contact_after_tag(text) and not is_comment(text) and tag_of(text) is not some(:qtc) {
        times_listed(line, result.entries, result.unreadable) == 1
      }
    }
  }

  // A Cabrillo log's entries are never checked under a call that none of them gives as its own.
  claim if succeeds and result.format is :cabrillo and not result.entries.is_empty() {
    is_signed_by(result.station, result.entries, numbered_lines(bytes))
  }

  lines = numbered_lines(bytes)
  (format, station) = format_and_station(lines)
  refuse_joined_logs(lines, format, station)
  var contents = read_contents(lines, format, station, exchange_words)
  refuse_wrong_station(contents.own_calls, station)
  mark(edit contents.entries)
  Logbook { station, format, entries: contents.entries, unreadable: contents.unreadable }
}

fn format_and_station(lines: [(Size, Text)]) -> (Format, Text) {
  (_, first) = lines.first_where(((_, text)) => not is_comment(text)) else fail NotALog.no_header
  format: Format = if tag_of(first) is some(:start_of_log) { :cabrillo } else { :plain }
  station = match format {
    :plain => callsign_line.parse(first) else fail NotALog.no_header
    :cabrillo => station_of_first_callsign_line(lines) else fail NotALog.no_station
  }

  if not is_valid_station(station) { fail NotALog.bad_station }
  (format, station)
}

fn station_of_first_callsign_line(lines: [(Size, Text)]) -> Text? {
  for (_, text) in lines {
    if callsign_line.parse(text) is some(station) { return station }
  }

  none
}

// Logs that were joined by mistake would give one station the other's contacts.
fn refuse_joined_logs(lines: [(Size, Text)], format: Format, station: Str) {
  for (line, text) in lines {
    if names_other_station(text, format, station) { fail TwoStations { line } }
  }
}

fn names_other_station(text: Str, format: Format, station: Str) -> Bool {
  // These may be free text, such as "SOAPBOX: my old callsign: K1OLD".
  if format is :cabrillo and tag_of(text) is some(:start_of_log | :qtc | :other) { return false }
  found = if is_comment(text) {
    callsign_line.parse_run_on_to_comment(text)
  } else {
    callsign_line.parse_whole_or_run_on(text)
  }

  found is some(named) and named != station
}

// Only Cabrillo entries have own calls.
data Contents { entries: List<Entry>, unreadable: List<UnreadableLine>, own_calls: List<Str> }

fn read_contents(
  lines: [(Size, Text)],
  format: Format,
  station: Str,
  exchange_words: ExchangeWords,
) -> Contents {
  proved require are_in_order(lines)
  claim every (line, text) in lines {
    times_listed(line, result.entries, result.unreadable) == Int(is_entry_line(text, format))
  }

  claim is_one_log(result.entries) and every entry in result.entries { entry.station == station }
  claim if format is :cabrillo { result.own_calls.size == result.entries.size }
  claim every call in result.own_calls { is_an_own_call(call, result.entries, lines) }

  var entries = List<Entry>(), unreadable = List<UnreadableLine>(), own_calls = List<Str>()
  for at, (line, text) in lines {
    invariant every k, (number, words) in lines {
      times_listed(number, entries, unreadable) == Int(k < at and is_entry_line(words, format))
    }

    invariant every entry in entries {
      entry.station == station and at > 0 and entry.line <= lines[at - 1].0
    }

    if is_comment(text) { continue }
    match format {
      :plain => if callsign_line.parse(text) is none {
        entries.push(parse_entry(station, line, text))
      }
      :cabrillo => if cabrillo.parse_line(station, line, text, exchange_words) is some(qso) {
        own_calls.push(qso.own_call)
        entries.push(qso.entry)
      }
    } catch problem {
      unreadable.push(UnreadableLine { line, text, problem })
    }
  }

  Contents { entries, unreadable, own_calls }
}

// A slip in the CALLSIGN line would cost everyone who copied the call correctly.
fn refuse_wrong_station(own_calls: [Str], station: Str) {
  first = own_calls.first() else return
  if not own_calls.any(call => standard_call(call) == station) {
    fail WrongStation { station, own_call: standard_call(first) }
  }
}

// Marks the entries that are outside the period.
pub fn Logbook.for_period(take self, period: Period) -> Logbook {
  claim is_marked_for(result.entries, period)
  claim result.station == (old self).station and result.format == (old self).format
  claim result.unreadable == (old self).unreadable
  claim result.entries.size == (old self).entries.size and every at, entry in result.entries {
    entry == Entry { ..(old self).entries[at], is_outside: entry.is_outside }
  }

  for edit entry in @entries { entry.is_outside = not period.has(entry.minute) }
  self
}

// Returns the lines that aren't blank, each with its number.
fn numbered_lines(bytes: [u8]) -> List<(Size, Text)> {
  claim are_in_order(result)

  with_plain_ends = bytes.replace("\r\n", "\n").replace("\r", "\n")
  var lines = List<(Size, Text)>()
  for index, line in with_plain_ends.split('\n').list() {
    invariant every (number, _) in lines { number <= index }

    // If files were joined, a byte-order mark may come before a later CALLSIGN line too.
    trimmed = (line.strip_prefix("\u{feff}") else line).trim()
    if trimmed.is_empty() { continue }
    lines.push((index + 1, decode(trimmed)))
  }

  lines
}

// Older logging programs write Latin-1, in which any bytes are valid.
fn decode(line: [u8]) -> Text {
  if line.utf8() is some(text) { return text }
  var text = ""
  for byte in line { text.push_char(Char(byte)) }
  text
}

fn is_comment(line: Str) -> Bool { line.starts_with("#") }
