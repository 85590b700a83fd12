// Why a report's totals agree with its rows.
part of report

// Each total is the number of rows that give its verdict, and together they count every line once.
pub proof fn totals_match_rows(log: Logbook, outcome: Outcome) {
  require outcome.covers(log)
  claim if totals_of(log, outcome) returns totals {
    totals.map(total => total.heading) == promised_headings(outcome)
      and totals.sum(total => total.count) == log.entries.size + log.unreadable.size
  }

  claim if entry_rows(log, outcome) returns rows {
    if totals_of(log, outcome) returns totals {
      every total in totals {
        total.count
          == if total.heading is :unreadable {
            log.unreadable.size
          } else {
            rows.count(row => is_under(row, total.heading.name))
          }
      }
    }
  }

  if entry_headings(log, outcome) returns headings {
    if entry_rows(log, outcome) returns rows {
      prove every kind: Heading {
        headings.count_of(kind) == rows.count(row => is_under(row, kind.name))
      } by {
        rows_are_counted(kind, headings, rows)
      }
    }
  }
}

proof fn rows_are_counted(kind: Heading, headings: [Heading], rows: [List<Text>]) {
  require rows.size == headings.size, every at, row in rows { is_under(row, headings[at].name) }
  claim headings.count_of(kind) == rows.count(row => is_under(row, kind.name))
}
