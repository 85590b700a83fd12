// The totals at the top of a report, which are also the summary's columns.
part proofs/totals

import ./contest { Outcome, Verdict }
import ./logbook { Logbook }
import ./period { all_time }

// What a line of a log is counted under. The totals are shown in this order.
pub table Heading {
  confirmed
  miscopied
  duplicated
  absent
  uncheckable
  unreadable
  unclaimed
  outside
}

pub table heading(verdict: Verdict) -> Heading {
  :confirmed(_)  => :confirmed
  :miscopied(_)  => :miscopied
  :duplicated(_) => :duplicated
  :absent        => :absent
  :uncheckable   => :uncheckable
  :unclaimed(_)  => :unclaimed
  :outside(_)    => :outside
}

pub data Total { heading: Heading, count: Size }

// README.md's rule for which totals there are, and their order.
pub spec fn promised_headings(outcome: Outcome) -> [Heading] {
  [Heading.confirmed, :miscopied, :duplicated, :absent, :uncheckable, :unreadable]
    + (if outcome.has_unclaimed { [Heading.unclaimed] } else { [] })
    + (if outcome.period != all_time { [Heading.outside] } else { [] })
}

// Every entrant in a contest has the same totals.
pub fn shown_headings(outcome: Outcome) -> List<Heading> {
  claim result == promised_headings(outcome)

  Heading.all.filter(kind => match kind {
    :confirmed | :miscopied | :duplicated | :absent | :uncheckable | :unreadable => true
    :unclaimed => outcome.has_unclaimed
    :outside => outcome.period != all_time
  })
}

pub fn totals_of(log: Logbook, outcome: Outcome) -> List<Total> {
  proved require outcome.covers(log)
  claim result.sum(total => total.count) == log.entries.size + log.unreadable.size

  headings = entry_headings(log, outcome)
  proof every_line_is_counted(headings, log.unreadable.size, outcome)
  shown_headings(outcome)
    .map(kind => Total { heading: kind, count: count_under(kind, headings, log.unreadable.size) })
}

fn count_under(kind: Heading, headings: [Heading], unreadable: Size) -> Size {
  claim result == lines_under(kind, headings, unreadable)

  if kind is :unreadable { unreadable } else { headings.count(other => other == kind) }
}

pub fn entry_headings(log: Logbook, outcome: Outcome) -> List<Heading> {
  proved require outcome.covers(log)

  outcome.indexes_of(log).map(index => heading(outcome.verdicts[index]))
}
