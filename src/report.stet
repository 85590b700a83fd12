// Words the outcome of a contest, for each entrant and for the judge.
part proofs/report

import printf
import ./contest { Outcome, Verdict }
import ./entry { Entry, format_minute, mode_names }
import ./evidence { Tolerance, copied_call, copied_exchange }
import ./logbook { Format, Logbook }
import ./period { Period, all_time }
import ./totals { Heading, entry_headings, heading, promised_headings, shown_headings, totals_of }

// Every report begins with this, and no log can.
pub const opening = "Report for "

// A column of a report's rows. Its name is its title.
type Column = line | time | band | mode | call | sent | received | verdict

const plain_columns: List<Column> = [:line, :time, :band, :call, :sent, :received, :verdict]

const cabrillo_columns: List<Column> = [
  :line,
  :time,
  :band,
  :mode,
  :call,
  :sent,
  :received,
  :verdict,
]

fn columns_for(format: Format) -> [Column] {
  match format {
    :plain => plain_columns
    :cabrillo => cabrillo_columns
  }
}

// A station's call has no underscore, so no two entrants share a file.
pub fn file_name(log: Logbook) -> Text { "{log.station.replace("/", "_")}.txt" }

pub fn entrant_report(log: Logbook, outcome: Outcome, tolerance: Tolerance) -> Text {
  proved require outcome.covers(log)

  var sections: List<Text> = [
    first_line(log, tolerance, outcome.period),
    aligned(totals_of(log, outcome).map(total => [total.heading.name, "{total.count}"])),
  ]

  if not log.entries.is_empty() {
    var rows = entry_rows(log, outcome)
    rows.insert(0, columns_for(log.format).map(column => copy column.name))
    sections.push(aligned(rows))
  }

  for bad in log.unreadable {
    shown = printf.replace_control_chars(bad.text)
    sections.push("Line {bad.line} is unreadable: {bad.problem.reason}\n  {shown}\n")
  }

  sections.join("\n")
}

fn first_line(log: Logbook, tolerance: Tolerance, period: Period) -> Text {
  minutes = tolerance.with_noun("minute", "minutes")
  var line = "{opening}{log.station}, with a tolerance of {minutes}"
  if period.start is some(start) { line.add(", from {format_minute(start)}") }
  if period.end is some(end) { line.add(", until {format_minute(end)}") }
  line + "\n"
}

// A table of every entrant's totals, in order of their call signs.
pub fn summary(logs: [Logbook], outcome: Outcome) -> Text {
  proved require every log in logs { outcome.covers(log) }

  var rows = List<List<Text>>()
  for log in logs {
    rows.push([log.station] + totals_of(log, outcome).map(total => "{total.count}"))
  }

  rows.sort()
  rows.insert(0, ["station"] + shown_headings(outcome).map(kind => copy kind.name))
  aligned(rows)
}

// Whether a row has this line's number, and ends with this verdict.
spec fn shows(row: [Text], entry: Entry, verdict: Verdict, format: Format) -> Bool {
  row.size == 7 + Int(format is :cabrillo)
    and row[0] == signed_decimal(entry.line)
    and is_under(row, match verdict {
      :confirmed(_) => "confirmed"
      :miscopied(_) => "miscopied"
      :duplicated(_) => "duplicated"
      :absent => "absent"
      :uncheckable => "uncheckable"
      :unclaimed(_) => "unclaimed"
      :outside(_) => "outside"
    })
}

spec fn is_under(row: [Text], name: [u8]) -> Bool {
  row.last() is some(words) and name.is_prefix_of(words)
}

// A row for each entry of the log, in the log's order.
fn entry_rows(log: Logbook, outcome: Outcome) -> List<List<Text>> {
  proved require outcome.covers(log)
  claim result.size == log.entries.size
  claim every at, entry in log.entries {
    any index, judged in outcome.entries {
      judged == entry and shows(result[at], entry, outcome.verdicts[index], log.format)
    }
  }

  outcome.indexes_of(log).map(index => entry_row(outcome, index, log.format))
}

fn entry_row(outcome: Outcome, index: Size, format: Format) -> List<Text> {
  claim index < outcome.entries.size
    and shows(result, outcome.entries[index], outcome.verdicts[index], format)

  columns_for(format).map(column => cell(column, outcome, index))
}

fn cell(column: Column, outcome: Outcome, index: Size) -> Text {
  entry = outcome.entries[index]
  verdict = outcome.verdicts[index]
  match column {
    :line => "{entry.line}"
    :time => format_minute(entry.minute)
    :band => entry.band
    :mode => mode_names[entry.mode]
    :call => or_blank(entry.call)
    :sent => entry.sent
    :received => or_blank(entry.received)
    :verdict =>
      "{heading(verdict).name}: {explanation(entry, verdict, outcome.entries, outcome.period)}"
  }
}

fn explanation(entry: Entry, verdict: Verdict, entries: [Entry], period: Period) -> Text {
  match verdict {
    :confirmed(partner) => place(entries[partner])
    :miscopied(partner) => "{corrections(entry, entries[partner])} ({place(entries[partner])})"
    :duplicated(original) => "repeats line {entries[original].line}"
    :absent => "{entry.call}'s log has no entry for it"
    :uncheckable => "no log from {or_blank(entry.call)}"
    :unclaimed(some(partner)) => place(entries[partner])
    :unclaimed(none) => "not paired"
    :outside(_) if period.starts_after(entry.minute) => "before the start"
    :outside(_) => "after the end"
  }
}

fn place(entry: Entry) -> Text { "line {entry.line} of {entry.station}'s log" }

fn corrections(entry: Entry, partner: Entry) -> Text {
  var mistakes = List<Text>()
  if not copied_call(entry, partner) { mistakes.push("the call was {partner.station}") }
  if not copied_exchange(entry, partner) { mistakes.push("the exchange was {partner.sent}") }
  mistakes.join(", and ")
}

fn or_blank(field: Str) -> Text {
  if field.is_empty() { "(blank)" } else { field }
}

// A longer cell pushes its own row out of line. Padding every row to match it would let one huge
// field fill the disk.
const max_column_width = 32

// The rows all have to be the same length.
fn aligned(rows: [List<Text>]) -> Text {
  last = rows[0].size - 1
  var widths = List.filled(last, 0)
  for row in rows {
    for column, edit width in widths {
      width = max(width, min(row[column].char_count(), max_column_width))
    }
  }

  var text = ""
  for row in rows {
    var line = ""
    for column, width in widths { line.add("{row[column].pad_end(width)}  ") }
    text.add("{printf.replace_control_chars(line + row[last])}\n")
  }

  text
}
