// Small random contests. With so few values, most entries fit several others.
import random
import ./logbook { Logbook, parse_logbook }

// Some of these are similar, by slips or by parts, and some only begin with the same letter.
pub const stations: List<Text> = [
  "K1AA", "K1AB", "K1BB", "K1BA", "W1AA", "DL/K1AA", "K1AA/QRP", "K9ZZZ", "W2XY", "G4QQ",
]

pub const entrant_count = 4

const garbled_calls: List<Text> = ["", "KØAB", "K1"]

// Each entrant's lines, after its CALLSIGN line, are at the entrant's own index.
pub data Contest { entrants: List<Text>, lines: List<List<Text>>, tolerance: Size }

pub fn Contest.text_of(self, index: Size) -> Text {
  "CALLSIGN: {@entrants[index]}\n{@lines[index].join("\n")}"
}

pub fn Contest.logs(self) -> List<Logbook> {
  List.filled_by(@entrants.size, index => parse_logbook(@text_of(index)))
}

// The times cross midnight, and in some contests are so far apart that the tolerance is days.
pub fn time_at(minute: Size) -> Text {
  since_midnight = 23 * 60 + 58 + minute
  day = 1 + since_midnight / 1440
  hour = since_midnight / 60 % 24
  "2027-01-{day.zero_pad(2)} {hour.zero_pad(2)}:{(since_midnight % 60).zero_pad(2)}"
}

pub fn crowded_contest(edit rng: random.Rng) -> Contest {
  var cast = stations
  rng.shuffle(edit cast)
  cast.truncate(entrant_count + 1)
  cast.push(garbled_calls[rng.below(garbled_calls.size)])

  step = [1, 1, 1, 700][rng.below(4)]
  Contest {
    entrants: copy cast[..entrant_count],
    lines: List.filled_by(entrant_count, _ => crowded_log(edit rng, cast, step)),
    tolerance: step * rng.below(5),
  }
}

fn crowded_log(edit rng: random.Rng, calls: [Text], step: Size) -> List<Text> {
  var lines = List<Text>()
  for _ in 0..rng.below(7) {
    band = if rng.below(8) == 0 { "40m" } else { "20m" }
    call = calls[rng.below(calls.size)]
    lines.push("{time_at(step * rng.below(5))}, {band}, {call}, {rng.below(2)}, {rng.below(2)}")
    if rng.below(8) == 0 { lines.push(lines[rng.below(lines.size)]) }
  }

  lines
}

// Two stations that log each other again and again, often with a similar call, so twins are common.
pub fn repetitive_contest(edit rng: random.Rng) -> Contest {
  Contest {
    entrants: ["K1AA", "W2XY"],
    lines: [repetitive_log(edit rng, "W2XY"), repetitive_log(edit rng, "K1AA")],
    tolerance: rng.below(4),
  }
}

fn repetitive_log(edit rng: random.Rng, other: Str) -> List<Text> {
  List.filled_by(2 + rng.below(3), _ => {
    slip = ["", "X"][rng.below(2)]
    "{time_at(rng.below(7))}, 20m, {other}{slip}, {rng.below(2)}, {rng.below(2)}"
  })
}

// Two similar calls log one station, and so compete for the entries that would confirm their twins.
pub fn contested_contest(edit rng: random.Rng) -> Contest {
  var busy_log = List<Text>()
  for _ in 0..3 + rng.below(3) {
    call = ["K1AA", "K1AB", "K1AX"][rng.below(3)]
    busy_log.push("{time_at(rng.below(7))}, 20m, {call}, {rng.below(4) / 3}, {rng.below(2)}")
  }

  Contest {
    entrants: ["K1AA", "K1AB", "W2XY"],
    lines: [repetitive_log(edit rng, "W2XY"), repetitive_log(edit rng, "W2XY"), busy_log],
    tolerance: 1 + rng.below(3),
  }
}
