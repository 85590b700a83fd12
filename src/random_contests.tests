// Compares random contests with the model in slow_model.tests, and with what really happened.
import random
import ./contest { Outcome, cross_check }
import ./entry { Entry, no_mode }
import ./period { Period }
import ./samples {
  Contest, any_contest, contested_contest, crowded_contest, entrant_count, overheard_contest,
  repetitive_contest, stations, time_at,
}
import ./slow_model {
  after_second_chances, are_similar, best_pairings, earns, fits, is_right, logs_again, looks_alike,
  may_earn, partner_among, passes_over_qso, says, twins_of,
}

fn partner_of(outcome: Outcome, index: Size) -> Size? {
  if outcome.verdicts[index] is :confirmed(partner)
      | :miscopied(partner)
      | :unclaimed(some(partner))
      | :outside(some(partner)) {
    partner
  } else {
    none
  }
}

fn originals_of(outcome: Outcome, index: Size, tolerance: Int) -> List<Int> {
  List.filled_by(outcome.entries.size, other => other).filter(other => {
    (other < index or partner_of(outcome, other) is not none)
      and may_earn(outcome.entries[other])
      and logs_again(outcome.entries[other], outcome.entries[index], tolerance)
  })
}

test "no pairing has more entries right or wins the tie, and every verdict is the model's" (
  seed: u64,
) {
  var rng = random.new(seed)
  for _ in 0..10 { compare_with_model(crowded_contest(edit rng)) }
}

test "twins give way just as the model says" (seed: u64) {
  var rng = random.new(seed)
  for _ in 0..20 { compare_with_model(repetitive_contest(edit rng)) }
}

test "twins get a second chance just as the model says" (seed: u64) {
  var rng = random.new(seed)
  for _ in 0..10 { compare_with_model(contested_contest(edit rng)) }
}

test "Cabrillo logs are judged just as the model says" (seed: u64) {
  var rng = random.new(seed)
  for _ in 0..20 { compare_with_model(any_contest(edit rng).mixed(edit rng)) }
}

test "an X-QSO that says what a QSO does is the repeat, wherever it comes" (seed: u64) {
  var rng = random.new(seed)
  for _ in 0..20 {
    var contest = repetitive_contest(edit rng).mixed(edit rng)
    for edit lines in contest.lines {
      lines.append(lines.filter(line => line.starts_with("QSO")).map(line => "X-{line}"))
      rng.shuffle(edit lines)
    }

    compare_with_model(contest)
    compare_with_model(contest.with_period(edit rng))
  }
}

test "claimed contacts in one mode get the same verdicts in either format" (seed: u64) {
  var rng = random.new(seed)
  for _ in 0..10 {
    plain = any_contest(edit rng)
    spellings = ["CW", "PH FM", "DG RY"][rng.below(3)].words().list()
    before = cross_check(plain.logs(), plain.tolerance)
    after = cross_check(plain.with_cabrillo(edit rng, spellings).logs(), plain.tolerance)
    expect after.entries.map(entry => Entry { ..entry, mode: no_mode }) == before.entries
    expect after.verdicts == before.verdicts
  }
}

test "a contest with a period is judged just as the model says" (seed: u64) {
  var rng = random.new(seed)
  for _ in 0..10 {
    contest = any_contest(edit rng).with_period(edit rng)
    compare_with_model(contest)
    compare_with_model(contest.mixed(edit rng))
  }
}

test "overheard contacts are judged just as the model says, whichever of them count" (seed: u64) {
  var rng = random.new(seed)
  for _ in 0..10 {
    compare_with_model(overheard_contest(edit rng).mixed(edit rng).with_period(edit rng))
  }
}

test "a period that only just covers every entry changes no verdict" (seed: u64) {
  var rng = random.new(seed)
  var contest = any_contest(edit rng).mixed(edit rng)
  before = cross_check(contest.logs(), contest.tolerance)
  minutes = before.entries.map(entry => entry.minute)
  contest.period = Period { start: minutes.min(), end: minutes.max() }
  expect cross_check(contest.logs(), contest.tolerance, contest.period).verdicts == before.verdicts
}

fn right_count(contest: Contest) -> Int {
  outcome = cross_check(contest.logs(), contest.tolerance, contest.period)
  all = outcome.entries
  List
    .filled_by(all.size, index => index)
    .count(
      index => partner_of(outcome, index) is some(partner) and is_right(all[index], all[partner])
    )
}

// This knows nothing of how a pairing is chosen. It needs contests with no twins, since whether a
// twin counts decides who may be paired.
test "striking entries out changes nothing of how well the logs agree" (seed: u64) {
  var rng = random.new(seed)
  for _ in 0..10 {
    claimed = overheard_contest(edit rng).with_cabrillo(edit rng, ["CW"])
    expect right_count(claimed.with_period(edit rng)) == right_count(claimed)
    expect right_count(claimed.with_x_qsos(edit rng)) == right_count(claimed)
  }
}

fn compare_with_model(contest: Contest) {
  logs = contest.logs()
  tolerance = contest.tolerance
  outcome = cross_check(logs, tolerance, contest.period)
  all = outcome.entries
  expect all.size == contest.lines.sum(lines => lines.size)
  expect Set.of(all) == Set.of(logs.flat_map(log => log.entries))

  (best, pairings) = best_pairings(all, all, tolerance)
  expect right_count(contest) >= best.right
  if all.all(may_earn) {
    expect outcome.verdicts.count(verdict => verdict is :confirmed(_)) >= best.right
  }

  partners = List.filled_by(all.size, index => partner_of(outcome, index).map(at => copy all[at]))
  expect pairings.any(first => {
    pairs = after_second_chances(all, first, tolerance)
    all.map(entry => partner_among(pairs, entry)) == partners and not passes_over_qso(all, first)
  })

  for index, entry in all {
    verdict = outcome.verdicts[index]
    expect (verdict is :unclaimed(_)) == entry.is_unclaimed
    times = [contest.period.start, entry.minute, contest.period.end].filter_map(time => time)
    expect entry.is_outside == not times.is_sorted()
    expect (verdict is :outside(_)) == (entry.is_outside and not entry.is_unclaimed)
    if partner_of(outcome, index) is some(partner) {
      expect partner_of(outcome, partner) == index
      expect (verdict is :confirmed(_)) == earns(entry, all[partner])
      continue
    }

    for other, candidate in all {
      expect partner_of(outcome, other) is not none or not fits(all, entry, candidate, tolerance)
    }

    if not may_earn(entry) { continue }
    originals = originals_of(outcome, index, tolerance)
    if originals.is_empty() {
      expect verdict == if contest.entrants.has(entry.call) { :absent } else { :uncheckable }
    } else {
      expect verdict is :duplicated(original) and originals.has(original)
    }
  }
}

fn is_confirmed(outcome: Outcome, entry: Entry) -> Bool {
  outcome.entries.find(entry) is some(index) and outcome.verdicts[index] is :confirmed(_)
}

fn is_in_right_pair(outcome: Outcome, index: Size) -> Bool {
  partner = partner_of(outcome, index) else return false
  (mine, theirs) = (outcome.entries[index], outcome.entries[partner])
  is_right(mine, theirs) or is_right(theirs, mine)
}

// This knows nothing of which twin gives way, so it still holds if that's changed.
test "a correct entry goes without credit only for a twin or another right entry" (seed: u64) {
  var rng = random.new(seed)
  for _ in 0..20 {
    for contest in [
      repetitive_contest(edit rng),
      contested_contest(edit rng),
      any_contest(edit rng).mixed(edit rng),
      any_contest(edit rng).with_period(edit rng),
    ] {
      tolerance = contest.tolerance
      outcome = cross_check(contest.logs(), tolerance, contest.period)
      all = outcome.entries
      for a, mine in all {
        for b, theirs in all {
          if not earns(mine, theirs) or not looks_alike(all, mine, theirs, tolerance) { continue }

          expect is_in_right_pair(outcome, a)
            or is_in_right_pair(outcome, b)
            or twins_of(all, mine, tolerance).any(twin => is_confirmed(outcome, twin))
        }
      }
    }
  }
}

fn mistakes(a: Entry, b: Entry) -> Int {
  [a.call == b.station, a.received == b.sent, b.call == a.station, b.received == a.sent].count(
    is_copied => not is_copied
  )
}

// This knows nothing of the score, so it still holds if that's changed.
test "no entry loses its partner to one that needs more mistakes to explain" (seed: u64) {
  var rng = random.new(seed)
  for _ in 0..10 {
    contest = crowded_contest(edit rng)
    outcome = cross_check(contest.logs(), contest.tolerance)
    all = outcome.entries
    for index, mine in all {
      if partner_of(outcome, index) is not none { continue }
      for other, theirs in all {
        rival = partner_of(outcome, other) else continue
        expect not fits(all, mine, theirs, contest.tolerance)
          or mistakes(all[rival], theirs) <= mistakes(mine, theirs)
      }
    }
  }
}

test "the order of the logs and of their lines changes no verdict" (seed: u64) {
  var rng = random.new(seed)
  var contest = crowded_contest(edit rng)
  if each(false, true) { contest = contest.mixed(edit rng) }
  if each(false, true) { contest = contest.with_period(edit rng) }
  before = cross_check(contest.logs(), contest.tolerance, contest.period)

  for edit log in contest.lines { rng.shuffle(edit log) }
  var logs = contest.logs()
  rng.shuffle(edit logs)
  after = cross_check(logs, contest.tolerance, contest.period)

  expect after.entries.map(says) == before.entries.map(says)
  expect after.verdicts == before.verdicts
}

// Each contact really happened, and each operator may miscopy the exchange, the call or both. The
// serials are different throughout the contest, so the truth is the only reading of the logs.
test "whoever copies a real contact correctly is confirmed, and nobody else" (seed: u64) {
  var rng = random.new(seed)
  var entrants = stations
  rng.shuffle(edit entrants)
  entrants.truncate(entrant_count)
  tolerance = rng.below(6)

  var lines = List.filled(entrant_count, List<Text>()), correct = Set<Text>()
  for contact in 0..rng.below(30) {
    first = rng.below(entrant_count)
    ends = [first, (first + 1 + rng.below(entrant_count - 1)) % entrant_count]
    minute = rng.below(5)
    for side, station in ends {
      other = entrants[ends[1 - side]]
      alike = stations.filter(call => are_similar(call, other)) + ["{other}X"]
      call = if rng.below(3) == 0 { alike[rng.below(alike.size)] } else { other }
      sent = "{2 * contact + side}"
      is_heard = rng.below(3) > 0
      received = if is_heard { "{2 * contact + 1 - side}" } else { "?" }
      lines[station].push(
        "{time_at(minute + rng.below(tolerance + 1))}, 20m, {call}, {sent}, {received}"
      )
      if is_heard and call == other { correct.add(sent) }
    }
  }

  outcome = cross_check(Contest { entrants, lines, tolerance }.logs(), tolerance)
  for index, entry in outcome.entries {
    expect (outcome.verdicts[index] is :confirmed(_)) == correct.has(entry.sent)
  }
}
