// The lines of a Cabrillo log, which is what logging programs write.
import unicode
import ./entry {
  Entry, Minute, Mode, Unreadable, cw, digital, minute_of, phone, standard_call, standard_exchange,
}

// How many words each station sends. Nothing else on a line shows where the other call is.
pub type ExchangeWords = Int where it >= 1

pub const usual_exchange_words = 2

const digits = ascii_set("0123456789")
const tag_chars = ascii_set_where(c => c is 'A'..='Z' | 'a'..='z' | '0'..='9' | '-')

pub type Tag = start_of_log | end_of_log | callsign | qso | x_qso | qtc | other

pub fn tag_of(line: Str) -> Tag? {
  (before, some(_)) = line.cut(':') else return none
  name = before.trim()
  if is_made_of(name, tag_chars) { tag_named(name.upper_ascii()) } else { none }
}

table tag_named(name: Str) -> Tag {
  "START-OF-LOG" => :start_of_log
  "END-OF-LOG"   => :end_of_log
  "CALLSIGN"     => :callsign
  "QSO"          => :qso
  "X-QSO"        => :x_qso
  "QTC"          => :qtc
  else           => :other
}

// A line with another tag than an entry's is skipped, unless that would lose a contact. A QTC only
// passes on what other contacts were.
pub fn is_skipped(line: Str) -> Bool {
  match tag_of(line) {
    none | some(:qso | :x_qso) => false
    some(:qtc) => true
    some(:start_of_log | :end_of_log | :callsign | :other) => not holds_contact_after_tag(line)
  }
}

pub fn holds_contact_after_tag(line: Str) -> Bool {
  line.cut(':').1 is some(rest) and holds_contact(unicode.words(rest))
}

// Whether three words in a row are like "CW 2027-01-02 1200". The date and time needn't exist.
fn holds_contact(words: [Str]) -> Bool {
  for at in 2..words.size {
    if has_shape(words[at], "0000")
        and has_shape(words[at - 1], "0000-00-00")
        and parse_mode(words[at - 2].upper_ascii()) is not none {
      return true
    }
  }

  false
}

// A 0 in the shape stands for any digit.
fn has_shape(word: Str, shape: Str) -> Bool {
  word.size == shape.size
    and word.bytes.map(byte => if byte.is_digit() { '0' } else { byte }) == shape.bytes
}

// Reads a line that isn't skipped.
pub fn parse_line(station: Str, line: Size, text: Str, exchange_words: ExchangeWords) -> Entry {
  claim if succeeds { result.station == station and result.line == line }
  claim if succeeds { own_call(text) is not none }

  (some(tag), some(rest)) = (tag_of(text), text.cut(':').1) else fail Unreadable.no_tag
  if tag is not :qso | :x_qso { fail Unreadable.stray_contact }
  Entry { ..parse_qso(station, line, rest, exchange_words), is_unclaimed: tag is :x_qso }
}

// The call sign that an entry's line gives as its own station's.
pub fn own_call(line: Str) -> Text? {
  words = unicode.words(try line.cut(':').1)
  [_frequency, _mode, _day, _clock, call, ..] = words else return none
  standard_call(call)
}

// Reads what follows an entry's tag. As in a plain log, the call and received exchange may be
// garbled.
fn parse_qso(station: Str, line: Size, text: Str, exchange_words: ExchangeWords) -> Entry {
  claim if succeeds { result.station == station and result.line == line }

  words = unicode.words(text)
  [frequency, mode, day, clock, _own_call, ..] = words else fail Unreadable.no_call
  contact = words[5..]
  call = contact.get(exchange_words) else fail Unreadable.no_call
  received = without_transmitter(contact[exchange_words + 1..], exchange_words)
  entry = Entry {
    station,
    line,
    band: parse_frequency(frequency) else fail Unreadable.bad_frequency,
    mode: parse_mode(mode.upper_ascii()) else fail Unreadable.bad_mode,
    minute: parse_time(day, clock) else fail Unreadable.bad_qso_time,
    call: standard_call(call),
    sent: standard_exchange(contact[..exchange_words].join(" ")),
    received: standard_exchange(received.join(" ")),
  }

  if holds_contact(received) { fail Unreadable.stray_contact }
  entry
}

fn without_transmitter(received: [Str], exchange_words: ExchangeWords) -> [Str] {
  if received.size - 1 == exchange_words and received[exchange_words] is "0" | "1" {
    received[..exchange_words]
  } else {
    received
  }
}

table parse_mode(name: Str) -> Mode? {
  "CW"         => cw
  "PH" or "FM" => phone
  "DG" or "RY" => digital
  else         => none
}

fn parse_time(day: Str, clock: Str) -> Minute? {
  if clock.size != "HHMM".size or not is_made_of(clock, digits) { return none }
  minute_of(day, "{clock[..2]}:{clock[2..]}")
}

// Returns the band, spelled as in a plain entry.
fn parse_frequency(word: Str) -> Text? {
  if band_named(word.upper_ascii()) is some(band) { return band }
  (whole, fraction) = word.cut('.')
  kilohertz = try whole.parse_digits(10)
  band = try band_at(kilohertz)
  decimals = fraction else return band
  if not is_made_of(decimals, digits) { return none }

  // A band ends on a whole number, so any fraction more is outside it, however small.
  if decimals.trim_chars("0").is_empty() or band_at(kilohertz + 1) == band { band } else { none }
}

table band_at(kilohertz: Int) -> Str? {
  1800..=2000       => "160m"
  3500..=4000       => "80m"
  7000..=7300       => "40m"
  14_000..=14_350   => "20m"
  21_000..=21_450   => "15m"
  28_000..=29_700   => "10m"
  50_000..=54_000   => "6m"
  144_000..=148_000 => "2m"
  else              => none
}

table band_named(name: Str) -> Str? {
  "50"   => "6m"
  "70"   => "4m"
  "144"  => "2m"
  "222"  => "1.25m"
  "432"  => "70cm"
  "902"  => "33cm"
  "1.2G" => "23cm"
  "2.3G" => "13cm"
  "3.4G" => "9cm"
  "5.7G" => "6cm"
  "10G"  => "3cm"
  else   => none
}

fn is_made_of(text: Str, chars: AsciiSet) -> Bool {
  not text.is_empty() and text.skip(0, chars) == text.size
}
