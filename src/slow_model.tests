// A slow model of README.md's rules, which calls none of the code's.
import ./entry { Entry, no_mode }

// The model doesn't work out which part of a call is the station's own. It knows only these.
pub const prefixes: List<Text> = ["", "DL/", "KH6/", "9A/"]
pub const homes: List<Text> = ["K1A", "W2B", "K1ABC", "K1BAC", "9A1XY", "TM100"]
pub const suffixes: List<Text> = ["", "/P", "/7", "/QRP", "/QRPP"]

pub fn are_similar(a: Str, b: Str) -> Bool { slips(a, b) <= 2 or home_of(a) == home_of(b) }

fn home_of(call: Str) -> Text {
  var home = call
  for prefix in prefixes { home = home.trim_prefix(prefix) }
  for suffix in suffixes { home = home.trim_suffix(suffix) }
  home
}

// Each row has the slips between the start of a that's been read, and each start of b.
fn slips(a: Str, b: Str) -> Int {
  var row = List.filled_by(b.char_count() + 1, size => size)
  for from in a.chars {
    var next: List<Int> = [row[0] + 1]
    for at, to in b.char_list() {
      next.push(min(row[at] + Int(from != to), min(row[at + 1], next[at]) + 1))
    }

    row = next
  }

  row[row.size - 1]
}

pub fn says(entry: Entry) -> Text {
  "{(entry.station, entry.band, entry.mode, entry.minute, entry.call, entry.sent, entry.received)}"
}

fn is_doubled(all: [Entry], entry: Entry) -> Bool {
  same = all.filter(other => says(other) == says(entry)).sorted_by(other => other.line)
  entry != (same.first_where(other => not other.is_unclaimed) else same[0])
}

fn sends_serial(all: [Entry], entry: Entry) -> Bool {
  all.all(
    other => other.station != entry.station or other.sent != entry.sent or other.call == entry.call
  )
}

pub fn fits(all: [Entry], a: Entry, b: Entry, tolerance: Int) -> Bool {
  looks_alike(all, a, b, tolerance)
    and not gives_way(all, a, b, tolerance)
    and not gives_way(all, b, a, tolerance)
}

pub fn twins_of(all: [Entry], mine: Entry, tolerance: Int) -> List<Entry> {
  all.filter(twin => {
    twin != mine
      and (twin.station, twin.band, twin.call) == (mine.station, mine.band, mine.call)
      and (twin.mode, twin.received) == (mine.mode, mine.received)
      and (twin.minute - mine.minute).abs() <= 2 * tolerance
  })
}

fn gives_way(all: [Entry], mine: Entry, theirs: Entry, tolerance: Int) -> Bool {
  if theirs.call == mine.station or not is_right(mine, theirs) { return false }
  twins_of(all, mine, tolerance).any(twin => {
    backers = all.filter(other => earns(twin, other) and looks_alike(all, twin, other, tolerance))
    is_named = backers.any(other => other.call == twin.station)
    is_heard = backers.any(other => other.received == twin.sent)
    is_earlier = twin < mine
    if theirs.received == mine.sent {
      twin.sent == mine.sent and (is_named or (is_heard and is_earlier))
    } else {
      is_named or is_heard or (is_earlier and not backers.is_empty())
    }
  })
}

pub fn looks_alike(all: [Entry], a: Entry, b: Entry, tolerance: Int) -> Bool {
  if a.station == b.station or a.band != b.band { return false }
  if a.mode != b.mode and not [a.mode, b.mode].has(no_mode) { return false }
  if a.minute > b.minute + tolerance or b.minute > a.minute + tolerance { return false }
  if a.call != b.station {
    return b.call == a.station and looks_alike(all, b, a, tolerance)
  }

  if is_doubled(all, a) { return false }
  if b.call == a.station { return not is_doubled(all, b) }

  agreeing = Int(a.sent == b.received) + Int(b.sent == a.received)
  (agreeing >= 1 and are_similar(b.call, a.station))
    or (agreeing == 2 and sends_serial(all, a) and sends_serial(all, b))
}

pub fn is_right(entry: Entry, other: Entry) -> Bool {
  entry.call == other.station and entry.received == other.sent
}

pub fn earns(entry: Entry, other: Entry) -> Bool { is_right(entry, other) and may_earn(entry) }

pub fn may_earn(entry: Entry) -> Bool { not (entry.is_unclaimed or entry.is_outside) }

// How good a pairing is. The entries that are right come first, and the closeness only breaks ties.
pub data Score { right: Int = 0, closeness: Int = 0 }

pub Score is Ordered

fn with_pair(score: Score, a: Entry, b: Entry) -> Score {
  agreeing = Int(a.sent == b.received) + Int(b.sent == a.received)
  points = if a.call == b.station and b.call == a.station { [2, 7, 15] } else { [1, 1, 4] }
  half_points = 2 * points[agreeing] + Int(earns(a, b)) + Int(earns(b, a))
  Score {
    right: score.right + Int(is_right(a, b)) + Int(is_right(b, a)),
    closeness: score.closeness + half_points * 720 - min((a.minute - b.minute).abs(), 1439),
  }
}

pub data Pair { mine: Entry, theirs: Entry }

// Tries every partner for the first entry that's left, and no partner. Keeps all that tie for best.
pub fn best_pairings(all: [Entry], left: [Entry], tolerance: Int) -> (Score, List<List<Pair>>) {
  first = left.first() else return (Score {}, [[]])
  var (best, pairings) = best_pairings(all, left[1..], tolerance)
  for other in left[1..].filter(other => fits(all, first, other, tolerance)) {
    (rest, endings) = best_pairings(all, left[1..].filter(entry => entry != other), tolerance)
    score = with_pair(rest, first, other)
    if score > best {
      best = score
      pairings.clear()
    }

    if score == best {
      for ending in endings {
        pairings.push(ending + [Pair { mine: first, theirs: other }])
      }
    }
  }

  (best, pairings)
}

pub fn partner_among(pairs: [Pair], entry: Entry) -> Entry? {
  pair = try pairs.first_where(pair => pair.mine == entry or pair.theirs == entry)
  if pair.mine == entry { pair.theirs } else { pair.mine }
}

// Whether an X-QSO is paired in place of the QSO that it repeats.
pub fn passes_over_qso(all: [Entry], pairs: [Pair]) -> Bool {
  left_out = all.filter(entry => not entry.is_unclaimed and partner_among(pairs, entry) is none)
  all.any(repeat => {
    repeat.is_unclaimed
      and partner_among(pairs, repeat) is not none
      and left_out.any(entry => says(entry) == says(repeat) and not is_doubled(all, entry))
  })
}

fn has_credit(pairs: [Pair], entry: Entry) -> Bool {
  partner_among(pairs, entry) is some(partner) and earns(entry, partner)
}

pub fn after_second_chances(all: [Entry], best: [Pair], tolerance: Int) -> List<Pair> {
  offers = all
    .flat_map(mine => all.map(theirs => Pair { mine, theirs }))
    .filter(pair => pair.mine.call == pair.theirs.station)
    .filter(pair => looks_alike(all, pair.mine, pair.theirs, tolerance))
    .sorted_by(pair => -with_pair(Score {}, pair.mine, pair.theirs).closeness)

  var pairs =
    best.filter(pair => is_right(pair.mine, pair.theirs) or is_right(pair.theirs, pair.mine))
  chances = offers.filter(pair => gives_way(all, pair.mine, pair.theirs, tolerance))
  add_chances(edit pairs, chances.filter(pair => may_earn(pair.mine)), all, tolerance)
  for pair in best { add_if_unpaired(edit pairs, pair) }
  add_chances(edit pairs, chances.filter(pair => not may_earn(pair.mine)), all, tolerance)

  for pair in offers.filter(pair => fits(all, pair.mine, pair.theirs, tolerance)) {
    add_if_unpaired(edit pairs, pair)
  }

  pairs
}

fn add_chances(edit pairs: List<Pair>, chances: [Pair], all: [Entry], tolerance: Int) {
  for chance in chances {
    if twins_of(all, chance.mine, tolerance).any(twin => has_credit(pairs, twin)) { continue }
    add_if_unpaired(edit pairs, chance)
  }
}

fn add_if_unpaired(edit pairs: List<Pair>, pair: Pair) {
  if partner_among(pairs, pair.mine) is none and partner_among(pairs, pair.theirs) is none {
    pairs.push(pair)
  }
}

pub fn logs_again(a: Entry, b: Entry, tolerance: Int) -> Bool {
  (a.station, a.band, a.mode, a.call) == (b.station, b.band, b.mode, b.call)
    and ((a.minute - b.minute).abs() <= tolerance or (a.sent, a.received) == (b.sent, b.received))
}
