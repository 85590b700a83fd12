# Notes

## Open questions about the spec
- **May a station be worked twice on one band?** The spec doesn't forbid it, and asks for as many
  confirmations as the evidence allows. So if both logs hold two entries, they're two contacts, even
  a minute apart. Only lines that are the same in every field, down to the minute, are always one
  contact. A contest that allows one contact for each band needs one more rule.
- **How much evidence shows that a call sign was miscopied?** The spec counts on finding such a
  contact, or the other operator would lose credit, but doesn't say how. README.md gives the test
  that's used. If both operators miscopied the call sign, the entries aren't paired. Neither could
  have earned credit.
- **What if two readings of the logs credit different stations?** An entry may fit two others, and
  it can be paired with only one. The reading that confirms the most entries in the whole contest
  wins, so the operator whom the other reading favors goes without.

## Rules that must always hold
1. I get credit only if the station that I logged has the contact too, on the same band and within
   the tolerance, and I copied what it sent.
2. One entry confirms at most one other, so logging a contact twice never earns credit twice.
3. No other way of pairing the entries would confirm more contacts.
4. I don't lose credit because the other operator miscopied my exchange or my call sign.
5. The names and the order of the files don't change the outcome.
6. Every entry of mine is in my report, with its verdict or the reason that it couldn't be read.
