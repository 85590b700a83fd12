// Why the totals that are shown count every line: no line is under one that's left out.
part of totals

spec fn lines_under(kind: Heading, headings: [Heading], unreadable: Int) -> Int {
  if kind is :unreadable { unreadable } else { headings.count_of(kind) }
}

proof fn every_line_is_counted(headings: [Heading], unreadable: Int, outcome: Outcome) {
  require not headings.has(:unreadable)
  require outcome.has_unclaimed or not headings.has(:unclaimed)
  require outcome.period != all_time or not headings.has(:outside)
  claim promised_headings(outcome).sum(kind => lines_under(kind, headings, unreadable))
    == headings.size + unreadable

  every_heading_is_counted(headings)
}

proof fn every_heading_is_counted(headings: [Heading]) {
  claim headings.size
    == headings.count_of(:confirmed)
      + headings.count_of(:miscopied)
      + headings.count_of(:duplicated)
      + headings.count_of(:absent)
      + headings.count_of(:uncheckable)
      + headings.count_of(:unreadable)
      + headings.count_of(:unclaimed)
      + headings.count_of(:outside)
}
