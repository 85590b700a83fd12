# Notes

## Open questions about the spec
None.

## Rules that must always hold
1. I get credit only if the station that I logged has the contact too, on the same band and within
   the tolerance, and I copied what it sent.
2. One entry confirms at most one other, so logging a contact twice never earns credit twice, not
   even through a miscopied call. Two twins both earn credit only if the other log shows both
   contacts.
3. No other allowed pairing has more entries with the call and exchange right, whether or not they
   earn credit. So with no X-QSO and no entry outside the period, none confirms more. The limit is
   where twins compete: the rule is exact for the pairings that use no pair which was set aside for
   a twin. Second chances then follow one simple rule, and never break up a pair in which either
   entry has both right, even where a search of every choice would confirm more.
4. I don't lose credit because the other operator miscopied my exchange or my call sign. There are
   two exceptions: of two readings of the logs, the one with more entries right wins, or on a tie
   the one with the higher score, and an entry may go without if a twin of it is confirmed. So if I
   claim a contact that I copied correctly and timed within the period, and nothing else competes
   for the two entries, I earn credit for it or for its twin, whatever similar call the other
   operator wrote.
5. The names and the order of the files don't change the outcome.
6. Every entry of mine is in my report, with its verdict or the reason that it couldn't be read,
   whatever my line ends are.
7. An X-QSO never earns its own station credit, and confirms at most one entry.
8. No entry is paired with one in a different mode. A plain entry has no mode, and fits any.
9. Claimed contacts in one mode get the same verdicts, whichever format each log is in.
10. An entry outside the period is never confirmed, and one inside is never marked as repeating it.
    It still confirms the other station's entry inside.
11. A period that covers every entry changes no verdict.
12. A Cabrillo log's entries are never checked under a call that none of them gives as its own.
13. A Cabrillo line that holds a contact is never silently skipped, unless it's a comment or a QTC.

## Other rules
- Two entries in each log that name each other are two contacts, even on one band, a minute apart
  and with the same serials, unless a line says exactly what an earlier one does.
- The evidence for a miscopied call is just what README.md gives. So K1ABD isn't similar to K1ABC/P,
  an exchange that's sent to another call isn't a serial (even on another band, in another mode, in
  an X-QSO or outside the period), a stray entry can be confirmed by an unpaired contact with a
  similar call, and two entries that both have the call wrong aren't paired.
- The higher total wins even over two entries that name each other. If I copy you correctly and you
  miscopy my exchange, and two stations with calls like ours each have an unpaired entry that fits
  one of ours, those two are confirmed, and I'm marked miscopied.
- An unreadable line confirms nothing, so a stray comma in your plain line leaves my entry absent.
- An entrant's call sign is 1 to 32 letters, digits or slashes. In its report's name, a slash is
  `_`.
- Of a call's parts between slashes, the main ones have three or more characters, a digit and a
  final letter, or failing that are the longest. Two calls differ only by parts if all of one's main
  parts are main parts of the other.
- A log may repeat its CALLSIGN line.
- A comment anywhere in a file can name a second station, so `# my old callsign: K1OLD` gets the
  file refused. It stays a comment if what follows the colon can't be an entrant's call sign.
- A plain entry's call and received exchange may be garbled or blank. A blank sent exchange, or a
  comma inside a field, makes the line unreadable. In Cabrillo, a comma is just part of its word.
- A Cabrillo tag may have spaces before its colon. A CALLSIGN that's run on to another line can get
  a file refused, but never gives the file its station.
- Text holds a contact even if its date or time doesn't exist, as in `CW 2027-13-45 9999`. A contact
  that's run on to a CALLSIGN line spoils that call sign, so the file is refused.
- A frequency has no sign or exponent, and a decimal point needs digits on both sides. A band's name
  and a transmitter's number have to be exact, so `50.0` is unreadable, and `01` isn't dropped.
- The bands above 2m are read only by name, so a frequency of `432100` is unreadable.
- Since a QSO doesn't give way to an X-QSO, my X-QSO may take your entry that names me while its
  claimed twin takes your contact with a similar call, which is then marked miscopied.
- If I log a contact on both sides of the period's edge, and the entry outside agrees better with
  yours, it takes your entry, even if the one inside would have been confirmed. The one inside is
  then absent, since it repeats nothing. The same goes for an X-QSO and a QSO.
- An unreadable X-QSO counts as unreadable, and doesn't bring in the `unclaimed` total.
- A line that isn't UTF-8 is read as Latin-1. Inside a field, a no-break space or any other kind is
  a space, and an accented letter is the same however it's encoded.
- Reports show fields in their standard spelling, so `599 007` appears as `599 7`, and FM as PH.
- Of two entries in the same minute, the earlier is the one whose exchanges sort first as text, so a
  duplicated line may name a later one.
- An entry that names its own station is absent, unless it's a miscopied call or a duplicate.
- The reports may go in a subfolder of the logs, but not in the same folder. A run replaces the
  reports of the stations that it checked, and removes nothing, so a withdrawn log's old report stays.
- A folder with no logs is refused, and so is a link that leads out of the folder.
