// What the reports should say, worked out from the logs' own lines without the report module.
// Columns are left unaligned, so compare these with a `squeezed` report.
import ./contest { Outcome }
import ./entry { format_minute }
import ./samples { Contest }

const headings: List<Text> = ["confirmed", "miscopied", "duplicated", "absent", "uncheckable"]

// The lines that aren't blank, with one space between words.
pub fn squeezed(text: Str) -> List<Text> {
  text.lines().filter(line => not line.is_blank()).map(line => line.words().list().join(" "))
}

pub fn expected_report(contest: Contest, entrant: Size, outcome: Outcome) -> List<Text> {
  minutes = contest.tolerance.with_noun("minute", "minutes")
  var report: List<Text> = ["Report for {contest.entrants[entrant]}, with a tolerance of {minutes}"]
  if contest.period.start is some(start) { report[0].add(", from {format_minute(start)}") }
  if contest.period.end is some(end) { report[0].add(", until {format_minute(end)}") }
  for (name, count) in totals(contest, entrant, outcome) { report.push("{name} {count}") }

  rows = entry_rows(contest, entrant, outcome)
  (mode, expected) = if contest.in_cabrillo.has(entrant) {
    ("mode ", "a tag such as QSO:")
  } else {
    ("", "five fields: time, band, call, sent, received")
  }

  if not rows.is_empty() {
    report.push("line time band {mode}call sent received verdict")
  }

  report.append(rows)
  for index, line in contest.lines[entrant] {
    if is_unreadable(line) {
      report.push("Line {index + 2} is unreadable: expected {expected}")
      report.push(line)
    }
  }

  report
}

pub fn expected_summary(contest: Contest, outcome: Outcome) -> List<Text> {
  var summary: List<Text> = ["station {headings.join(" ")} unreadable"]
  if has_x_qso(contest) { summary[0].add(" unclaimed") }
  if has_period(contest) { summary[0].add(" outside") }
  for station in contest.entrants.sorted() {
    entrant = contest.entrants.find(station) else panic("it came from that list")
    counts = totals(contest, entrant, outcome).map(((_, count)) => "{count}")
    summary.push("{station} {counts.join(" ")}")
  }

  summary
}

fn is_unreadable(line: Str) -> Bool {
  not line.is_empty() and not line.starts_with("#") and not is_entry(line)
}

fn is_entry(line: Str) -> Bool { line.has(',') or line.contains("QSO:") }

fn has_x_qso(contest: Contest) -> Bool {
  contest.lines.any(lines => lines.any(line => line.starts_with("X-QSO:")))
}

fn has_period(contest: Contest) -> Bool {
  contest.period.start is not none or contest.period.end is not none
}

// The verdicts are counted in the rows' own words.
fn totals(contest: Contest, entrant: Size, outcome: Outcome) -> List<(Text, Int)> {
  rows = entry_rows(contest, entrant, outcome)
  var counts = headings.map(name => (copy name, rows.count(row => row.contains(" {name}: "))))
  counts.push(("unreadable", contest.lines[entrant].count(line => is_unreadable(line))))
  if has_x_qso(contest) {
    counts.push(("unclaimed", contest.lines[entrant].count(line => line.starts_with("X-QSO:"))))
  }

  if has_period(contest) {
    counts.push(("outside", rows.count(row => row.contains(" outside: "))))
  }

  counts
}

fn entry_rows(contest: Contest, entrant: Size, outcome: Outcome) -> List<Text> {
  var rows = List<Text>()
  for index, line in contest.lines[entrant] {
    if not is_entry(line) { continue }
    place = (contest.entrants[entrant][..], index + 2)
    at = outcome.entries.find_where(entry => (entry.station[..], entry.line) == place)
      else panic("an entry was lost")
    rows.push("{index + 2} {columns(line)} {verdict_words(outcome, at)}")
  }

  rows
}

fn columns(line: Str) -> Text {
  if line.has(',') {
    return line.split(',').map(field => or_blank(field.trim())).join(" ")
  }

  [_, frequency, mode, day, clock, _, sent, call, received] =
    line.words().list() else panic("it's a QSO")
  band = if frequency == "7025" { "40m" } else { "20m" }
  "{day} {clock[..2]}:{clock[2..]} {band} {mode} {call} {sent} {received}"
}

fn verdict_words(outcome: Outcome, at: Size) -> Text {
  entry = outcome.entries[at]
  match outcome.verdicts[at] {
    :confirmed(partner) => "confirmed: line {outcome.entries[partner].line} of {entry.call}'s log"
    :miscopied(partner) => {
      other = outcome.entries[partner]
      mistakes = match (entry.call == other.station, entry.received == other.sent) {
        (true, _) => "the exchange was {other.sent}"
        (false, true) => "the call was {other.station}"
        (false, false) => "the call was {other.station}, and the exchange was {other.sent}"
      }

      "miscopied: {mistakes} (line {other.line} of {other.station}'s log)"
    }
    :duplicated(original) => "duplicated: repeats line {outcome.entries[original].line}"
    :absent => "absent: {entry.call}'s log has no entry for it"
    :uncheckable => "uncheckable: no log from {or_blank(entry.call)}"
    :unclaimed(some(partner)) => {
      other = outcome.entries[partner]
      "unclaimed: line {other.line} of {other.station}'s log"
    }
    :unclaimed(none) => "unclaimed: not paired"
    :outside(_) if outcome.period.end is some(end) and entry.minute > end =>
      "outside: after the end"
    :outside(_) => "outside: before the start"
  }
}

fn or_blank(field: Str) -> Text {
  if field.is_empty() { "(blank)" } else { field }
}
