# Notes

## Open questions about the spec
None.

## Rules that must always hold
README.md explains the terms. "I" am an entrant.

1. I get credit only if the station that I logged has the contact too, on the same band and within
   the tolerance, and I copied what it sent. Entries in different modes are never paired.
2. One entry confirms at most one other, so logging a contact twice never earns credit twice, not
   even through a miscopied call. Two twins both earn credit only if the other log shows both
   contacts.
3. No other allowed pairing has more right entries, whether or not they earn credit. So with no
   X-QSO and no entry outside the period, none confirms more. This leaves out pairings that use a
   pair which was set aside for a twin. A second chance never breaks up a pair that has a right
   entry, even where that would confirm more.
4. I don't lose credit because the other operator miscopied my exchange, or wrote a call that's only
   similar to mine. There are two exceptions. If other entries compete for ours, the pairing with
   more right entries wins, or on a tie the one with the higher score. And my entry may go without
   if a twin of it is confirmed.
5. The verdicts don't depend on the names or the order of the files, on which format holds claimed
   contacts in one mode, or on a period that covers every entry.
6. Every entry of mine is in my report, with its verdict or the reason that it couldn't be read,
   whatever my line ends are. A Cabrillo line that holds a contact is never silently skipped, unless
   it's a comment or a QTC.
7. An X-QSO or an entry outside the period never earns credit, and no entry is marked as repeating
   it. It can still confirm the other station's entry.
8. A Cabrillo log's entries are never checked under a call that none of them gives as its own.

## Other rules
### Files and reports
- A folder with no logs is refused, and so is a link that leads out of the folder.
- The reports may go in a subfolder of the logs, but not in the same folder. A run removes nothing,
  so a withdrawn log's old report stays.
- An entrant's call sign is 1 to 32 letters, digits or slashes. In its report's name, a slash is
  `_`.
- Reports show fields in their standard spelling, so `599 007` appears as `599 7`, and FM as PH.

### Reading a log
- A line that isn't UTF-8 is read as Latin-1. Inside a field, a no-break space or any other kind is
  a space, and an accented letter is the same however it's encoded.
- A log may repeat its CALLSIGN line. One that's run on to another line never gives the file its
  station, and a contact that's run on to one spoils its call sign, so the file is refused.
- A comment anywhere in a file can name a second station, so `# my old callsign: K1OLD` gets the
  file refused. It stays a comment if what follows the colon can't be an entrant's call sign.
- A plain entry's call and received exchange may be garbled or blank. A blank sent exchange, or a
  comma inside a field, makes the line unreadable. In Cabrillo, a comma is just part of its word.
- A Cabrillo tag may have spaces before its colon.
- Text holds a contact even if its date or time doesn't exist, as in `CW 2027-13-45 9999`.
- A frequency has no sign or exponent, and a decimal point needs digits on both sides. A band's name
  and a transmitter's number have to be exact, so `50.0` is unreadable, and `01` isn't dropped. The
  bands above 2m are read only by name, so `432100` is unreadable too.
- An unreadable X-QSO counts as unreadable, and not as unclaimed.

### Verdicts
- Two entries in each log that name each other are two contacts, even on one band, a minute apart
  and with the same serials, unless a line says exactly what an earlier one does.
- Of a call's parts between slashes, the main ones have three or more characters, a digit and a
  final letter, or failing that are the longest. Two calls differ only by parts if all of one's main
  parts are main parts of the other. Slips and parts don't combine, so K1ABD isn't similar to
  K1ABC/P.
- An exchange that's sent to another call isn't a serial, even if that was on another band, in
  another mode, in an X-QSO or outside the period.
- If I log a contact both in an entry that can earn credit and in one that can't (an X-QSO, or one
  outside the period), and the second agrees better with yours, it takes your entry. The first is
  then absent, since it repeats nothing, or it takes your contact with a similar call, which is then
  marked miscopied.
- Of two entries in the same minute, the earlier is the one whose exchanges sort first as text, so a
  duplicated line may name a later one.
- An entry that names its own station is absent, unless it's a miscopied call or a duplicate.
