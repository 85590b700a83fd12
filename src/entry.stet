// One line of a log. Its fields are kept in a standard spelling, so that `==` compares them fairly.
import time
import unicode

const minutes_per_day = 24 * 60

// Minutes since the start of 1970, in UTC. The range covers the years 0 to 9999.
pub type Minute = Int where -719_528 * minutes_per_day <= it < 2_932_897 * minutes_per_day

// A mode is a number since entries have to sort, and a variant doesn't.
pub type Mode = u8 where it <= 3

pub const no_mode: Mode = 0  // A plain log doesn't give one.
pub const cw: Mode = 1
pub const phone: Mode = 2
pub const digital: Mode = 3

pub const mode_names: List<Text> = ["", "CW", "PH", "DG"]

// Entries sort by these fields in turn. Pairing searches by the first three, and breaks ties by the
// rest, so the line number has to come after all that the line says.
pub data Entry {
  station: Text,  // The call sign of the log that this entry is in.
  band: Text,
  minute: Minute,
  call: Text,  // The other station's call sign, as this one copied it.
  sent: Text,
  received: Text,
  mode: Mode = no_mode,
  // Whether it's an X-QSO, which is there for the other station's sake.
  is_unclaimed: Bool = false,
  line: Size,
  is_copy: Bool = false,     // Whether it's an exact repeat of another line of the log.
  has_serial: Bool = false,  // Whether the log sends this exchange to no other call.
  is_outside: Bool = false,  // Whether its time is outside the contest's period.
}

pub Entry is Ordered

pub table Unreadable | reason: Str {
  field_count        | "expected five fields: time, band, call, sent, received"
  bad_time           | "expected a time such as 2027-01-02 13:45"
  bad_band           | "expected a band such as 20m or 70cm"
  nothing_sent       | "the sent exchange is blank"
  no_tag             | "expected a tag such as QSO:"
  no_call            | "expected a frequency, mode, date, time, own call, sent exchange and call"
  bad_frequency      | "expected a frequency in a contest band, such as 14025 or 1.2G"
  bad_mode           | "expected a mode: CW, PH, FM, DG or RY"
  bad_qso_time       | "expected a date and time such as 2027-01-02 1345"
  stray_contact      | "a contact is out of place, perhaps from a mistyped tag or a run-on line"
}

// The call and the received exchange may be anything, even blank. Refusing a badly copied one would
// cost the other operator a confirmation.
pub fn parse_entry(station: Str, line: Size, text: Str) -> Entry {
  claim if succeeds { result.station == station and result.line == line }

  [when, band, call, sent, received] = text.split(',').list() else fail Unreadable.field_count
  entry = Entry {
    station,
    line,
    minute: parse_minute(when) else fail Unreadable.bad_time,
    band: parse_band(band) else fail Unreadable.bad_band,
    call: standard_call(call),
    sent: standard_exchange(sent),
    received: standard_exchange(received),
  }

  if entry.sent.is_empty() { fail Unreadable.nothing_sent }
  entry
}

pub fn parse_minute(text: Str) -> Minute? {
  [day, clock] = unicode.words(text) else return none
  minute_of(day, clock)
}

pub fn minute_of(day: Str, clock: Str) -> Minute? {
  if clock.size != "HH:MM".size { return none }
  date = try time.Date.parse(day)
  time_of_day = try time.TimeOfDay.parse(clock)
  date.day_number() * minutes_per_day + time_of_day.hour * 60 + time_of_day.minute
}

pub fn format_minute(minute: Minute) -> Text {
  date = time.Date.from_day_number(minute.floor_div(minutes_per_day))
  of_day = minute.floor_mod(minutes_per_day)
  "{date} {(of_day / 60).zero_pad(2)}:{(of_day % 60).zero_pad(2)}"
}

const wavelength_chars = ascii_set("0123456789.")

type Length = Decimal(6)

table Unit | millimeters: Int {
  m        | 1000
  cm       | 10
  mm       | 1
}

// A band has to be a wavelength. A "20" or a "14MHz" would silently match no other log's "20m".
// It's spelled in the largest unit that it has one of, so 0.7m becomes 70cm.
fn parse_band(text: Str) -> Text? {
  band = without_spaces(text).lower_ascii()
  unit_start = band.skip(0, wavelength_chars)
  number = try Length.read(band[..unit_start])
  unit = try Unit.from_name(band[unit_start..])
  millimeters = try number.mul_div(unit.millimeters, 1, :down)

  standard = Unit.all.first_where(size => millimeters.to_int(:down) >= size.millimeters) else :mm
  length = millimeters.div(standard.millimeters, :down)
  "{length.text().without_trailing_zeros()}{standard.name}"
}

pub fn standard_call(text: Str) -> Text { without_spaces(capitals(text)) }

pub fn standard_exchange(text: Str) -> Text {
  unicode.words(capitals(text)).map(word => without_leading_zeros(word)).join(" ")
}

// An accent may be written as part of its letter or after it.
fn capitals(text: Str) -> Text { unicode.nfc(unicode.upper(text)) }

fn without_spaces(text: Str) -> Text { unicode.words(text).join("") }

// Serial numbers are padded in some logs and not in others.
fn without_leading_zeros(word: Str) -> Text {
  if not word.bytes.all(byte => byte.is_digit()) { return word }
  word[min(word.skip(0, "0"), word.size - 1)..]
}
