// Small random contests. With so few values, most entries fit several others.
import random
import ./entry { parse_minute }
import ./logbook { Logbook, parse_logbook }
import ./period { Period, all_time }

// Some of these are similar, by slips or by parts, and some only begin with the same letter.
pub const stations: List<Text> = [
  "K1AA", "K1AB", "K1BB", "K1BA", "W1AA", "DL/K1AA", "K1AA/QRP", "K9ZZZ", "W2XY", "G4QQ",
]

pub const entrant_count = 4

const garbled_calls: List<Text> = ["", "KØAB", "K1"]

// Each entrant's lines, after its first, are at the entrant's own index.
pub data Contest {
  entrants: List<Text>,
  lines: List<List<Text>>,
  tolerance: Size,
  in_cabrillo: List<Size> = [],
  period: Period = all_time,
}

pub fn Contest.text_of(self, index: Size) -> Text {
  header = "CALLSIGN: {@entrants[index]}"
  body = @lines[index].join("\n")
  if @in_cabrillo.has(index) { "START-OF-LOG: 3.0\n{body}\n{header}" } else { "{header}\n{body}" }
}

// Rewrites most of the logs in Cabrillo, which has no way to write a blank call.
pub fn Contest.with_cabrillo(self, edit rng: random.Rng, modes: [Str]) -> Contest {
  var contest = self
  for index, edit lines in contest.lines {
    if rng.below(4) == 0 or lines.any(line => line.contains(", ,")) { continue }
    contest.in_cabrillo.push(index)
    for edit line in lines {
      line = as_qso(line, @entrants[index], modes[rng.below(modes.size)])
    }
  }

  contest
}

fn as_qso(line: Str, station: Str, mode: Str) -> Text {
  [when, band, call, sent, received] =
    line.split(',').map(field => field.trim()) else panic("it's a plain entry")
  frequency = if band == "20m" { 14_025 } else { 7025 }
  "QSO: {frequency} {mode} {when.replace(":", "")} {station} {sent} {call} {received}"
}

pub fn Contest.logs(self) -> List<Logbook> {
  List.filled_by(@entrants.size, index => {
    parse_logbook(@text_of(index), exchange_words: 1).for_period(@period)
  })
}

// The times cross midnight, and in some contests are so far apart that the tolerance is days.
pub fn time_at(minute: Size) -> Text {
  since_midnight = 23 * 60 + 58 + minute
  day = 1 + since_midnight / 1440
  hour = since_midnight / 60 % 24
  "2027-01-{day.zero_pad(2)} {hour.zero_pad(2)}:{(since_midnight % 60).zero_pad(2)}"
}

pub fn crowded_contest(edit rng: random.Rng) -> Contest {
  var cast = stations
  rng.shuffle(edit cast)
  cast.truncate(entrant_count + 1)
  cast.push(garbled_calls[rng.below(garbled_calls.size)])

  step = [1, 1, 1, 700][rng.below(4)]
  Contest {
    entrants: copy cast[..entrant_count],
    lines: List.filled_by(entrant_count, _ => crowded_log(edit rng, cast, step)),
    tolerance: step * rng.below(5),
  }
}

fn crowded_log(edit rng: random.Rng, calls: [Text], step: Size) -> List<Text> {
  var lines = List<Text>()
  for _ in 0..rng.below(7) {
    band = if rng.below(8) == 0 { "40m" } else { "20m" }
    call = calls[rng.below(calls.size)]
    lines.push("{time_at(step * rng.below(5))}, {band}, {call}, {rng.below(2)}, {rng.below(2)}")
    if rng.below(8) == 0 { lines.push(lines[rng.below(lines.size)]) }
  }

  lines
}

// Two stations that log each other again and again, often with a similar call, so twins are common.
pub fn repetitive_contest(edit rng: random.Rng) -> Contest {
  Contest {
    entrants: ["K1AA", "W2XY"],
    lines: [repetitive_log(edit rng, "W2XY"), repetitive_log(edit rng, "K1AA")],
    tolerance: rng.below(4),
  }
}

fn repetitive_log(edit rng: random.Rng, other: Str) -> List<Text> {
  List.filled_by(2 + rng.below(3), _ => {
    slip = ["", "X"][rng.below(2)]
    "{time_at(rng.below(7))}, 20m, {other}{slip}, {rng.below(2)}, {rng.below(2)}"
  })
}

// Two similar calls log one station, and so compete for the entries that would confirm their twins.
pub fn contested_contest(edit rng: random.Rng) -> Contest {
  var busy_log = List<Text>()
  for _ in 0..3 + rng.below(3) {
    call = ["K1AA", "K1AB", "K1AX"][rng.below(3)]
    busy_log.push("{time_at(rng.below(7))}, 20m, {call}, {rng.below(4) / 3}, {rng.below(2)}")
  }

  Contest {
    entrants: ["K1AA", "K1AB", "W2XY"],
    lines: [repetitive_log(edit rng, "W2XY"), repetitive_log(edit rng, "W2XY"), busy_log],
    tolerance: 1 + rng.below(3),
  }
}

// Stations with similar calls claim each other's contacts. No log has a call twice, or any twins.
pub fn overheard_contest(edit rng: random.Rng) -> Contest {
  entrants: List<Text> = ["K1AA", "K1AB", "W2XY", "W2XZ"]
  var lines = List.filled(entrants.size, List<Text>())
  for index, station in entrants {
    for call in entrants {
      if call[0] == station[0] or rng.below(3) == 0 { continue }
      (sent, received) = (rng.below(5) / 4, rng.below(5) / 4)
      lines[index].push("{time_at(rng.below(5))}, 20m, {call}, {sent}, {received}")
    }
  }

  Contest { entrants, lines, tolerance: 1 + rng.below(4) }
}

pub fn any_contest(edit rng: random.Rng) -> Contest {
  match rng.below(3) {
    0 => crowded_contest(edit rng)
    1 => repetitive_contest(edit rng)
    else => contested_contest(edit rng)
  }
}

// Adds modes and X-QSOs. One mode is commonest, so that entries still compete.
pub fn Contest.mixed(self, edit rng: random.Rng) -> Contest {
  @with_cabrillo(edit rng, ["CW", "CW", "CW", "CW", "PH", "DG"]).with_x_qsos(edit rng)
}

pub fn Contest.with_x_qsos(self, edit rng: random.Rng) -> Contest {
  var contest = self
  for edit lines in contest.lines {
    for edit line in lines {
      if rng.below(4) == 0 { line = line.replace("QSO:", "X-QSO:") }
    }
  }

  contest
}

// Adds a start, an end or both, among the entries' own times.
pub fn Contest.with_period(self, edit rng: random.Rng) -> Contest {
  first = rng.below(4)
  start = parse_minute(time_at(first))
  end = parse_minute(time_at(first + rng.below(4)))
  period = [Period { start }, Period { end }, Period { start, end }][rng.below(3)]
  Contest { ..self, period }
}
