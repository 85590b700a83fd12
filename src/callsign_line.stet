// The line that says whose log this is, such as "CALLSIGN: K1ABC". It's the same in both formats.
import unicode
import ./entry { standard_call }

const key = "CALLSIGN"

// An entrant's call sign names its report's file, so it's limited to what's safe there.
const max_station_size = 32

pub fn is_valid_station(call: Str) -> Bool {
  1 <= call.size <= max_station_size
    and call.bytes.all(byte => byte.is_letter() or byte.is_digit() or byte == '/')
}

// Returns the station, valid or not, if the whole line is a CALLSIGN line.
pub fn parse(line: Str) -> Text? {
  (before, some(call)) = line.cut(':') else return none
  if is_key(before.trim()) { standard_call(call) } else { none }
}

// Like `parse`, but also finds one that's run on to the end of other text. That happens when a file
// with no final newline is joined to another.
pub fn parse_whole_or_run_on(line: Str) -> Text? {
  if parse(line) is some(station) { return station }
  (before, some(call)) = line.cut_last(':') else return none
  if is_key(before.trim().last_bytes(key.size)) { standard_call(call) } else { none }
}

// Finds one that's run on to a comment. It passes over a CALLSIGN line that's commented out, and
// words that can't be a station.
pub fn parse_run_on_to_comment(comment: Str) -> Text? {
  station = try parse_whole_or_run_on(comment)
  (before, _) = comment.cut_last(':')
  is_commented_out = is_key(unicode.trim(before.replace("#", "")))
  if is_commented_out or not is_valid_station(station) { none } else { station }
}

fn is_key(text: Str) -> Bool { text.equals_no_case_ascii(key) }
