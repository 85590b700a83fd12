// Why counting the verdicts' headings counts the rows.
part of report

proof fn every_heading_is_counted(headings: [Heading]) {
  claim headings.size
    == headings.count_of(:confirmed)
      + headings.count_of(:miscopied)
      + headings.count_of(:duplicated)
      + headings.count_of(:absent)
      + headings.count_of(:uncheckable)
      + headings.count_of(:unclaimed)
      + headings.count_of(:outside)
}

proof fn rows_are_counted(kind: Heading, headings: [Heading], rows: [List<Text>]) {
  require rows.size == headings.size, every at, row in rows { is_under(row, headings[at].name) }
  claim headings.count_of(kind) == rows.count(row => is_under(row, kind.name))
}

proof fn first_totals_are_counted(counts: [(Text, Size)], headings: [Heading], rows: [List<Text>]) {
  require counts.size >= 5
  require every at, kind in Heading.all[..5] {
    counts[at].0 == kind.name and counts[at].1 == headings.count_of(kind)
  }

  require every kind: Heading {
    headings.count_of(kind) == rows.count(row => is_under(row, kind.name))
  }

  claim every (name, count) in counts[..5] { count == rows.count(row => is_under(row, name)) }
}
