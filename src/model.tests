// Compares whole contests with a slow model of README.md's rules, which calls none of the code's.
import random
import ./contest { Outcome, cross_check }
import ./entry { Entry }
import ./helpers { log_of }
import ./logbook { Logbook }

const tolerance = 2

// Calls that begin with the same letter are alike. The last two send no log.
const stations: List<Text> = ["K1AA", "K1AB", "K1BB", "W2XY", "K1BA", "G4QQ"]
const entrant_count = 4

// With so few values, most entries fit several others.
fn crowded_log(edit rng: random.Rng) -> List<Text> {
  List.filled_by(rng.below(5), _ => {
    band = if rng.below(8) == 0 { "40m" } else { "20m" }
    call = stations[rng.below(stations.size)]
    "12:0{rng.below(5)}, {band}, {call}, {rng.below(2)}, {rng.below(2)}"
  })
}

fn logs_of(lines: [List<Text>]) -> List<Logbook> {
  List.filled_by(lines.size, index => log_of(stations[index], lines[index].map(line => line[..])))
}

fn crowded_contest(edit rng: random.Rng) -> List<List<Text>> {
  List.filled_by(entrant_count, _ => crowded_log(edit rng))
}

fn says(entry: Entry) -> Text {
  "{entry.station} {entry.band} {entry.minute} {entry.call} {entry.sent} {entry.received}"
}

fn is_doubled(all: [Entry], entry: Entry) -> Bool {
  all.any(other => other.line < entry.line and says(other) == says(entry))
}

fn sends_serial(all: [Entry], entry: Entry) -> Bool {
  all.all(
    other => other.station != entry.station or other.sent != entry.sent or other.call == entry.call
  )
}

fn fits(all: [Entry], a: Entry, b: Entry) -> Bool {
  if a.station == b.station or a.band != b.band { return false }
  if a.minute > b.minute + tolerance or b.minute > a.minute + tolerance { return false }
  if a.call != b.station { return b.call == a.station and fits(all, b, a) }
  if is_doubled(all, a) { return false }
  if b.call == a.station { return not is_doubled(all, b) }

  agreeing = Int(a.sent == b.received) + Int(b.sent == a.received)
  (agreeing >= 1 and b.call[0] == a.station[0])
    or (agreeing == 2 and sends_serial(all, a) and sends_serial(all, b))
}

fn is_right(entry: Entry, other: Entry) -> Bool {
  entry.call == other.station and entry.received == other.sent
}

// Tries every partner for the first entry that's left, and no partner.
fn most_credits(all: [Entry], left: [Entry]) -> Int {
  first = left.first() else return 0
  var most = most_credits(all, left[1..])
  for other in left[1..].filter(other => fits(all, first, other)) {
    rest = most_credits(all, left[1..].filter(entry => entry != other))
    most = max(most, Int(is_right(first, other)) + Int(is_right(other, first)) + rest)
  }

  most
}

fn partner_of(outcome: Outcome, index: Size) -> Size? {
  if outcome.verdicts[index] is :confirmed(partner) | :miscopied(partner) { partner } else { none }
}

fn is_original(outcome: Outcome, original: Size, index: Size) -> Bool {
  a = outcome.entries[original]
  b = outcome.entries[index]
  (original < index or partner_of(outcome, original) is not none)
    and (a.station, a.band, a.call) == (b.station, b.band, b.call)
    and ((a.minute - b.minute).abs() <= tolerance or (a.sent, a.received) == (b.sent, b.received))
}

test "no pairing confirms more, and every verdict is the model's" (seed: u64) {
  var rng = random.new(seed)
  logs = logs_of(crowded_contest(edit rng))
  outcome = cross_check(logs, tolerance)
  all = outcome.entries
  expect Set.of(all) == Set.of(logs.flat_map(log => log.entries))
  expect outcome.verdicts.count(verdict => verdict is :confirmed(_)) == most_credits(all, all)

  for index, entry in all {
    verdict = outcome.verdicts[index]
    if partner_of(outcome, index) is some(partner) {
      expect partner_of(outcome, partner) == index and fits(all, entry, all[partner])
      expect (verdict is :confirmed(_)) == is_right(entry, all[partner])
      continue
    }

    for other, candidate in all {
      expect partner_of(outcome, other) is not none or not fits(all, entry, candidate)
    }

    originals =
      List.filled_by(all.size, other => other).filter(other => is_original(outcome, other, index))
    if originals.is_empty() {
      expect verdict
        == if stations[..entrant_count].has(entry.call) { :absent } else { :uncheckable }
    } else {
      expect verdict is :duplicated(original) and originals.has(original)
    }
  }
}

test "the order of the logs and of their lines changes no verdict" (seed: u64) {
  var rng = random.new(seed)
  var lines = crowded_contest(edit rng)
  before = cross_check(logs_of(lines), tolerance)

  for edit log in lines { rng.shuffle(edit log) }
  var logs = logs_of(lines)
  rng.shuffle(edit logs)
  after = cross_check(logs, tolerance)

  expect after.entries.map(says) == before.entries.map(says)
  expect after.verdicts == before.verdicts
}

// Each contact really happened, and each operator may miscopy the exchange, the call or both. The
// serials are different throughout the contest, so the truth is the only reading of the logs.
test "whoever copies a real contact correctly is confirmed, and nobody else" (seed: u64) {
  var rng = random.new(seed)
  var lines = List.filled(entrant_count, List<Text>()), correct = Set<Text>()
  for contact in 0..rng.below(30) {
    first = rng.below(entrant_count)
    ends = [first, (first + 1 + rng.below(entrant_count - 1)) % entrant_count]
    minute = rng.below(5)
    for side, station in ends {
      other = stations[ends[1 - side]]
      alike = stations.filter(call => call[0] == other[0]) + ["{other}X"]
      call = if rng.below(3) == 0 { alike[rng.below(alike.size)] } else { other }
      sent = "{2 * contact + side}"
      is_heard = rng.below(3) > 0
      received = if is_heard { "{2 * contact + 1 - side}" } else { "?" }
      lines[station].push(
        "12:0{minute + rng.below(tolerance + 1)}, 20m, {call}, {sent}, {received}"
      )
      if is_heard and call == other { correct.add(sent) }
    }
  }

  outcome = cross_check(logs_of(lines), tolerance)
  for index, entry in outcome.entries {
    expect (outcome.verdicts[index] is :confirmed(_)) == correct.has(entry.sent)
  }
}
