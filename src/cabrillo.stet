// The lines of a Cabrillo log, which is what logging programs write.
import unicode
import ./entry {
  Entry, Minute, Mode, Unreadable, cw, digital, minute_of, phone, standard_call, standard_exchange,
}

// How many words each station sends. Nothing else on a line shows where the other call is.
pub type ExchangeWords = Int where it >= 1

pub const usual_exchange_words = 2

const digits = ascii_set("0123456789")
const tag_chars = ascii_set_where(c => c is 'A'..='Z' | 'a'..='z' | '0'..='9' | '-')

pub type Tag = start_of_log | end_of_log | callsign | qso | x_qso | qtc | other

// A line's tag, and all that follows its colon.
data Tagged { tag: Tag, rest: Str }

// An entry, and the word that its line has for its own station's call.
pub data Qso { entry: Entry, own_call: Str }

pub fn tag_of(line: Str) -> Tag? { split_tag(line)?.tag }

fn split_tag(line: Str) -> Tagged? {
  (before, some(rest)) = line.cut(':') else return none
  name = before.trim()
  if not is_made_of(name, tag_chars) { return none }
  Tagged { tag: tag_named(name.upper_ascii()), rest }
}

table tag_named(name: Str) -> Tag {
  "START-OF-LOG" => :start_of_log
  "END-OF-LOG"   => :end_of_log
  "CALLSIGN"     => :callsign
  "QSO"          => :qso
  "X-QSO"        => :x_qso
  "QTC"          => :qtc
  else           => :other
}

pub spec fn holds_contact_after_tag(line: Str) -> Bool {
  split_tag(line) is some(tagged) and holds_contact(unicode.words(tagged.rest))
}

// README.md's rule for the lines that are neither entries nor unreadable.
pub spec fn is_skipped(line: Str) -> Bool {
  match tag_of(line) {
    none | some(:qso | :x_qso) => false
    some(:qtc) => true
    else => not holds_contact_after_tag(line)
  }
}

// The own call is the fifth word after the tag.
pub spec fn has_own_call(line: Str, call: Str) -> Bool {
  split_tag(line) is some(tagged) and unicode.words(tagged.rest).get(4) == call
}

// Reads any line but a comment. Returns none for one that's skipped, and fails if it's unreadable.
pub fn parse_line(station: Str, line: Size, text: Str, exchange_words: ExchangeWords) -> Qso? {
  claim (succeeds and result is none) == is_skipped(text)
  claim if succeeds and result is some(qso) {
    qso.entry.station == station and qso.entry.line == line and has_own_call(text, qso.own_call)
  }

  Tagged { tag, rest } = split_tag(text) else fail Unreadable.no_tag
  match tag {
    :qso | :x_qso => {
      var qso = parse_qso(station, line, rest, exchange_words)
      qso.entry.is_unclaimed = tag is :x_qso
      qso
    }
    :qtc => none  // This only passes on what other contacts were.
    :start_of_log | :end_of_log | :callsign | :other => {
      if holds_contact(unicode.words(rest)) { fail Unreadable.stray_contact }
      none
    }
  }
}

// Reads what follows an entry's tag. As in a plain log, the call and received exchange may be
// garbled.
fn parse_qso(station: Str, line: Size, text: Str, exchange_words: ExchangeWords) -> Qso {
  claim if succeeds {
    result.entry.station == station and result.entry.line == line
  }

  words = unicode.words(text)
  [frequency, mode, day, clock, own_call, ..] = words else fail Unreadable.no_call
  contact = words[5..]
  call = contact.get(exchange_words) else fail Unreadable.no_call
  received = without_transmitter(contact[exchange_words + 1..], exchange_words)
  entry = Entry {
    station,
    line,
    band: parse_frequency(frequency) else fail Unreadable.bad_frequency,
    mode: parse_mode(mode.upper_ascii()) else fail Unreadable.bad_mode,
    minute: parse_time(day, clock) else fail Unreadable.bad_qso_time,
    call: standard_call(call),
    sent: standard_exchange(contact[..exchange_words].join(" ")),
    received: standard_exchange(received.join(" ")),
  }

  if holds_contact(received) { fail Unreadable.stray_contact }
  Qso { entry, own_call }
}

// Whether three words in a row are like "CW 2027-01-02 1200". The date and time needn't exist.
fn holds_contact(words: [Str]) -> Bool {
  for at in 2..words.size {
    if has_shape(words[at], "0000")
        and has_shape(words[at - 1], "0000-00-00")
        and parse_mode(words[at - 2].upper_ascii()) is not none {
      return true
    }
  }

  false
}

// A 0 in the shape stands for any digit.
fn has_shape(word: Str, shape: Str) -> Bool {
  word.size == shape.size
    and word.bytes.map(byte => if byte.is_digit() { '0' } else { byte }) == shape.bytes
}

fn without_transmitter(received: [Str], exchange_words: ExchangeWords) -> [Str] {
  if received.size - 1 == exchange_words and received[exchange_words] is "0" | "1" {
    received[..exchange_words]
  } else {
    received
  }
}

table parse_mode(name: Str) -> Mode? {
  "CW"         => cw
  "PH" or "FM" => phone
  "DG" or "RY" => digital
  else         => none
}

fn parse_time(day: Str, clock: Str) -> Minute? {
  if clock.size != "HHMM".size or not is_made_of(clock, digits) { return none }
  minute_of(day, "{clock[..2]}:{clock[2..]}")
}

// Returns the band, spelled as in a plain entry.
fn parse_frequency(word: Str) -> Text? {
  if band_named(word.upper_ascii()) is some(band) { return band }
  (whole, fraction) = word.cut('.')
  kilohertz = try whole.parse_digits(10)
  band = try band_at(kilohertz)
  decimals = fraction else return band
  if not is_made_of(decimals, digits) { return none }

  // A band ends on a whole number, so any fraction more is outside it, however small.
  if decimals.trim_chars("0").is_empty() or band_at(kilohertz + 1) == band { band } else { none }
}

table band_at(kilohertz: Int) -> Str? {
  1800..=2000       => "160m"
  3500..=4000       => "80m"
  7000..=7300       => "40m"
  14_000..=14_350   => "20m"
  21_000..=21_450   => "15m"
  28_000..=29_700   => "10m"
  50_000..=54_000   => "6m"
  144_000..=148_000 => "2m"
  else              => none
}

table band_named(name: Str) -> Str? {
  "50"   => "6m"
  "70"   => "4m"
  "144"  => "2m"
  "222"  => "1.25m"
  "432"  => "70cm"
  "902"  => "33cm"
  "1.2G" => "23cm"
  "2.3G" => "13cm"
  "3.4G" => "9cm"
  "5.7G" => "6cm"
  "10G"  => "3cm"
  else   => none
}

fn is_made_of(text: Str, chars: AsciiSet) -> Bool {
  not text.is_empty() and text.skip(0, chars) == text.size
}
