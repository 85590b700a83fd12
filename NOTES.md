# Notes

## Open questions about the spec
- **May a station be worked twice on one band?** The spec doesn't forbid it, and asks for as many
  confirmations as the evidence allows. So if both logs hold two entries that name each other,
  they're two contacts, even a minute apart and with the same serials. So two operators who both log
  one contact twice both get two credits, unless either's lines agree to the minute. If the other
  log has my call wrong in the second, I get a second credit only if an exchange or the time tells
  the two apart (README.md's twins), so there rule 2 below wins over rule 4. A contest that allows
  one contact for each band needs one more rule.
- **How much evidence shows that a call sign was miscopied?** The spec counts on finding such a
  contact, or the other operator would lose credit, but doesn't say how. README.md gives the test
  that's used. It can err both ways, and loosening it for one makes the other likelier.
  - A call that isn't similar, with no serials to tie it to the contact, leaves the other operator's
    entry absent. K1ABD isn't similar to K1ABC/P, and a serial that's used again on another band
    isn't a serial. Either could be allowed.
  - Where a station sends everyone the same exchange, a stray entry, or one that I log again more
    than twice the tolerance later, can be confirmed by its unpaired contact with a similar call.
    Asking both exchanges to agree would make that rarer, but then I'd lose a contact in which the
    other operator miscopied both my call and my exchange.
  - If both operators miscopied the call sign, the entries aren't paired, and neither could have
    earned credit.
- **What if two readings of the logs credit different stations?** An entry may fit two others, and
  it can be paired with only one. The reading that confirms the most entries in the whole contest
  wins, so the operator whom the other reading favors goes without. Here rules 3 and 4 below can
  conflict, and rule 3 wins. If I copy you correctly and you miscopy my exchange, our pair confirms
  one entry. If two stations with calls like ours each have an unpaired entry that fits one of ours,
  those two are confirmed instead, and I'm marked miscopied. The alternative is to pair entries that
  name each other first, which would keep my credit and confirm fewer in all.
- **Should an unreadable line cost the other operator?** It confirms nothing, so a stray comma in
  your line leaves my entry absent. The judge gets exit code 1, and can mend the line and run again.
  The alternative is to guess at such a line's fields.

## Rules that must always hold
1. I get credit only if the station that I logged has the contact too, on the same band and within
   the tolerance, and I copied what it sent.
2. One entry confirms at most one other, so logging a contact twice never earns credit twice.
3. No other way of pairing the entries would confirm more contacts.
4. I don't lose credit because the other operator miscopied my exchange or my call sign, unless a
   twin of my entry is confirmed instead.
5. The names and the order of the files don't change the outcome.
6. Every entry of mine is in my report, with its verdict or the reason that it couldn't be read,
   whatever my line ends are.

## Other rules
- An entrant's call sign is 1 to 32 letters, digits or slashes. In its report's name, a slash is
  `_`.
- Of a call's parts between slashes, the main ones have three or more characters, a digit and a
  final letter, or failing that are the longest. Two calls differ only by parts if all of one's main
  parts are main parts of the other.
- A log may repeat its CALLSIGN line.
- A comment anywhere in a file can name a second station, so `# my old callsign: K1OLD` gets the
  file refused. It stays a comment if what follows the colon can't be an entrant's call sign.
- An entry's call and received exchange may be garbled or blank. A blank sent exchange, or a comma
  inside a field, makes the line unreadable.
- A line that isn't UTF-8 is read as Latin-1. Inside a field, a no-break space or any other kind is
  a space, and an accented letter is the same however it's encoded.
- Reports show fields in their standard spelling, so `599 007` appears as `599 7`.
- Of two entries in the same minute, the earlier is the one whose exchanges sort first as text, so a
  duplicated line may name a later one.
- An entry that names its own station is absent, unless it's a miscopied call or a duplicate.
- The reports may go in a subfolder of the logs, but not in the same folder. A run replaces the
  reports of the stations that it checked, and removes nothing, so a withdrawn log's old report stays.
- A folder with no logs is refused, and so is a link that leads out of the folder.
