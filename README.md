# crosscheck

In an amateur radio contest, operators contact as many stations as they can, and then each sends
the judge a log. An entry in a log gives the time, the band, the other station's call sign and the
exchange, which is a short message such as a serial number, as it was sent and as it was received.

This program is for the judge. It pairs each entry with at most one entry in the other station's
log, and writes each entrant a report that says which contacts earn credit, and why the rest don't.

Its main rules are proved. An entry is confirmed only by one in the other log that sent what it
received, no entry confirms two others, and the order of the logs changes no verdict. The search for
the best pairing isn't proved, but its answer is checked on every run. Reading a line's fields,
wording the reports and saving them are only tested. [What's proved](#whats-proved) has the details.

## Checking a contest
Put the logs in one folder, and give the program that folder and another for the reports. The folder
example/ has three logs, and this is K1ABC's:

    CALLSIGN: K1ABC
    # time, band, call, sent, received
    2027-01-02 12:00, 20m, W2XYZ, 599 001, 599 001
    2027-01-02 12:01, 20m, W2XYZ, 599 001, 599 001
    2027-01-02 12:10, 40m, G4AAA, 599 002, 599 011
    2027-01-02 12:20, 40m, W2XYZ, 599 003, 599 003
    2027-01-02 12:30, 15m, JA1QQ, 599 004, 599 120

Build the program, and check those logs:

    stet release
    out/main example tmp/reports --tolerance 3

That prints every station's totals:

    station  confirmed  miscopied  duplicated  absent  uncheckable  unreadable
    G4AAA    2          0          0           0       0            0
    K1ABC    1          1          1           1       1            0
    W2XYZ    1          1          0           0       0            0

It also saves a report for each station. This is tmp/reports/K1ABC.txt:

    Report for K1ABC, with a tolerance of 3 minutes

    confirmed    1
    miscopied    1
    duplicated   1
    absent       1
    uncheckable  1
    unreadable   0

    line  time              band  call   sent   received  verdict
    3     2027-01-02 12:00  20m   W2XYZ  599 1  599 1     confirmed: line 2 of W2XYZ's log
    4     2027-01-02 12:01  20m   W2XYZ  599 1  599 1     duplicated: repeats line 3
    5     2027-01-02 12:10  40m   G4AAA  599 2  599 11    miscopied: the exchange was 599 1 (line 2 of G4AAA's log)
    6     2027-01-02 12:20  40m   W2XYZ  599 3  599 3     absent: W2XYZ's log has no entry for it
    7     2027-01-02 12:30  15m   JA1QQ  599 4  599 120   uncheckable: no log from JA1QQ

W2XYZ wrote K1ABC's call as K1ABD. That's W2XYZ's mistake, so K1ABC's line 3 is still confirmed.

### Options
| Option | Meaning |
|-|-|
| `--tolerance MINUTES` | This is how many minutes two logs' times for a contact may differ by. It's 5 by default. |
| `--start TIME`, `--end TIME` | These are the first and last minutes of [the contest period](#the-contest-period). |
| `--exchange-words N` | This is how many words a sent exchange has in a [Cabrillo](#cabrillo) log. It's 2 by default. |

### Exit codes
| Exit code | Meaning |
|-|-|
| 0 | Every line was checked. |
| 1 | Some lines were unreadable. They're listed on standard error and in their owners' reports, and they confirm nothing. The rest were checked. |
| 2 | No reports were written, because an argument is wrong, a file isn't a readable log, a Cabrillo log's entries don't give its station, two logs are from one station, or a report would replace a file that isn't a report. |
| 3 | A report or the totals couldn't be written. |
| 101 | The program found a bug in itself, such as a pairing that failed its check. |

## Verdicts
Every readable entry gets one verdict. Two entries are *paired* if they're taken to be the two sides
of one contact. An *X-QSO* is an entry that its entrant leaves in the log but doesn't claim, and
every other entry is *claimed*. From here on, "I" am an entrant, and "you" are the other operator.

| Verdict | The entry |
|-|-|
| confirmed | is paired, and has the other station's call and exchange right. Only this earns credit. |
| miscopied | is paired, but has the call or the exchange wrong. The report gives the right one. |
| duplicated | isn't paired, and repeats a paired or an earlier entry that's claimed and within the period: it has the same call, band and mode, and either a time within the tolerance or the same two exchanges. |
| absent | is none of those, and the station that it names sent a log. |
| uncheckable | is none of those, and that station sent no log. |
| unclaimed | is an X-QSO, which never gets another verdict. The report gives its partner, or says `not paired`. |
| outside | is any other entry that's timed `before the start` or `after the end`, as the report says, whatever else is right or wrong with it. |

## Limits to know before you judge
- Leading zeros are ignored only in a word that's all digits. So `007` is the same as `7`, but
  `002B` is a miscopy of `2B`.
- A remark after an entry, such as `# loud`, becomes part of its received exchange. A correct copy
  is then marked miscopied.
- A wrong `--exchange-words` gives no warning, and the wrong word of each line is taken as the call.
- A log that's cut short between lines gives no warning. The other stations' entries for its lost
  contacts are marked absent.
- A correct copy can lose on a tie to the operator who made the mistakes. Say that you work K1ABD
  and miscopy its exchange, and minutes later work me, K1ABC, and log me as K1ABD. If K1ABD and I
  send the same exchange, your second entry may be paired with K1ABD's, which leaves mine absent.
- Equally good pairings can leave different [second chances](#second-chances), and so different
  confirmed totals. The same logs always get the same pairing.
- A rerun replaces a report even if the judge has added notes to it. An interrupted run can leave
  old reports among the new.

The sections on logs give the limits of each format, and [Size](#size) says which logs are slow.

## The contest period
To give the contest a start and an end, add two options:

    out/main example tmp/reports --start "2027-01-02 12:00" --end "2027-01-03 11:59"

Only entries within the period earn credit. The times are in UTC, and both minutes belong to it.
Either option may be given alone, which leaves the other side open. A bad time, or a start later
than the end, is a wrong argument. With either option, each report's first line gives the period,
and the summary and every report have a last total, `outside`.

Each entry is judged by its own log's time, with no tolerance. One that's outside is still paired,
so if I log a contact in the first minute and your clock puts it a minute early, I keep my credit.

An entry outside is evidence just as one inside is, so it keeps its partner from a stray entry that
fits less well. A period can still move credit between [twins](#twins), since nothing gives way to a
twin that's outside, or where the evidence is equal, since an entry that earns credit then wins.
X-QSOs can do the same.

## Logs
Each file in the folder is one station's log, whatever its name. Hidden files and subfolders are
skipped. A log is either Cabrillo or plain, like this one:

    CALLSIGN: K1ABC
    # time, band, call, sent, received
    2027-01-02 12:00, 20m, W2XYZ, 599 001, 599 007

Times are in UTC, and a band is a wavelength such as 20m or 70cm, which is the same band as 0.7m.
Case, extra spaces and the leading zeros of an exchange's all-digit words are ignored, and so are
blank lines and lines that begin with `#`. A line ends with LF, CR LF or a CR by itself, in any
mixture, and line numbers count all three alike.

A file with CALLSIGN lines for two stations is refused, even if one is run on to the end of an entry
or a comment, as happens when a log with no final newline is joined to another. The message gives
the line. The limit is that a comment with nothing but `#` signs and spaces before the word
CALLSIGN, such as `# CALLSIGN: K1OLD`, stays a comment. So a log that's joined to a last line such
as `####` isn't noticed.

### Cabrillo
Cabrillo is the format that logging programs write. A file is Cabrillo if it begins, after blanks
and comments, with `START-OF-LOG:`. Case, spacing, comments and line ends are treated as in a plain
log.

    START-OF-LOG: 3.0
    CONTEST: CQ-WPX-CW
    CALLSIGN: K1ABC
    QSO:   14025 CW 2027-01-02 1200 K1ABC 599 001 W2XYZ 599 007
    X-QSO:  7010 CW 2027-01-02 1210 K1ABC 599 002 G4AAA 599 001
    END-OF-LOG:

The `QSO:` and `X-QSO:` lines are the entries. There has to be a `CALLSIGN:` line, anywhere. Lines
with other tags are skipped unless they hold a contact, and lines with no tag are unreadable.
`END-OF-LOG:` is optional and ends nothing. A second station's CALLSIGN line gets the file refused
as above, also if it's run on to an entry or to `END-OF-LOG:`, but isn't noticed after another tag.

Text holds a contact if three words in a row are one of the five modes, a date and a time, shaped
like `CW 2027-01-02 1200`, in either case. A line that would be skipped is unreadable if it holds a
contact after its tag, unless the tag is `QTC`. So is an entry whose received exchange holds one.
That catches a mistyped tag such as `QS0:`, and a contact that's run on to another line. (A QTC only
passes on what other contacts were.)

The limit is that such a contact still gets no row and no warning if its mode, date or time is
misshapen too, as in `QS0: 7025 CW 2027-01-02 13:00`, if it's run on to a comment or a QTC, or if
it's run on to an entry that's cut so short that the mode comes before the received exchange.

An entry's words are the frequency, mode, date, time, own call, sent exchange, call and received
exchange. `--exchange-words N` says how many words the sent exchange has, and is 2 by default. **So
all stations have to send equally many words.** Everything after the call was received, except that
if it's N+1 words and the last is `0` or `1`, that one is a transmitter's number, and is dropped.

A log that has readable entries is refused if none of them, X-QSOs included, gives exactly its
station as the own call, ignoring case. The message gives the station and the first readable entry's
own call. One match is enough, and the other own calls are then ignored. A plain log has no own
calls, so it can't be checked this way: a slip in its CALLSIGN line goes unnoticed, and costs those
who copied the call correctly.

A frequency is in kHz, perhaps with decimals, and a band includes its ends: 1800–2000 is 160m,
3500–4000 80m, 7000–7300 40m, 14000–14350 20m, 21000–21450 15m, 28000–29700 10m, 50000–54000 6m and
144000–148000 2m. Or it's a name: 50 is 6m, 70 4m, 144 2m, 222 1.25m, 432 70cm, 902 33cm, 1.2G 23cm,
2.3G 13cm, 3.4G 9cm, 5.7G 6cm and 10G 3cm.

The modes are CW, PH (or FM) and DG (or RY), and the log's report has a column for them. Entries in
different modes are different contacts, so they're never paired, twins or repeats of each other. A
plain entry has no mode, and may be paired with any.

An X-QSO is a contact that its entrant doesn't claim, left in so that the other operator keeps the
credit. It's paired like any entry, but never earns credit. A QSO never counts as repeating an
X-QSO, and where the two say exactly the same, the X-QSO is the repeat. If the contest has a
readable X-QSO, the summary and every report have a total, `unclaimed`, after `unreadable`.

## How entries are paired
The program finds every two entries that may be paired, and sets aside the pairs that could give one
contact credit twice. It chooses the best pairing from the rest, and then gives the pairs that it
set aside a second chance.

### Which entries may be paired
Two entries in different logs may be paired if they're on the same band and within the tolerance,
aren't in different modes, and one of these holds:
- Each names the other's station.
- One does, the other names a similar call, and at least one exchange agrees. A similar call has up
  to two characters wrong, missing or added, or differs only by parts such as DL/ or /QRP.
- One does, and both exchanges agree and are serials, which their logs send to no other call.

Of the lines in a log that say exactly the same, only one may be paired with the station that they
name. That's the first claimed one, or failing that the first X-QSO.

### Twins
Two of my entries are twins if they have the same call, band, mode and received exchange, and are at
most twice the tolerance apart. They may be one contact. So a twin gives way if the other has better
evidence: its pair with an entry that has my call wrong is set aside, unless that entry has what
this twin sent and the other didn't. The best evidence is an entry that would confirm the twin and
has my call, then one that has my exchange, and then any that would confirm it. Between equals, the
later twin gives way. An X-QSO may give way to a QSO, but nothing gives way to an X-QSO. The same
goes for an entry outside the period.

### The best pairing, and ties
A paired entry is *right* if it has the other station's call and exchange right, even if it's an
X-QSO or outside the period. Of all the pairings that these rules allow, one with the most right
entries is chosen first. Ties go to the pairing with the highest score. A pair scores its points
below, and half a point for each entry that earns credit, less 1/1440 of a point for each minute
between its two times, up to 1,439 minutes. So closer times decide between equal points, and
outweigh a point only if they save more than a day in all.

| The pair | Points |
|-|-|
| has no mistake | 15 |
| has both calls right, and one exchange | 7 |
| has a miscopied call, and both exchanges right | 4 |
| has both calls right, and neither exchange | 2 |
| has a miscopied call, and one exchange right | 1 |

### Second chances
An entry that gave way then gets a second chance, since its twin may have earned nothing. The pairs
that were set aside are tried one at a time, with the highest score first, and between equals in
order of station, band and time. One is made if no twin of its entry is confirmed, and neither of
its two entries is in a pair that has a right entry. It replaces any other pair, whose other entry
may then be paired with an unpaired one, again with the highest score first. The second chance of an
X-QSO or an entry outside the period earns nothing, so it comes after the others, and replaces no
pair.

## What's proved
The proofs start from a file's lines, once each has been split into its fields. They end at a
report's rows and totals, before those are laid out as text. They're about runs that finish.

They show that the rules above are followed, and not that two paired entries were really one
contact. The entry that confirms mine needn't have my call, and a pairing with more right entries
wins even over two entries that name each other.

This is proved of the logs:
- Each line other than a blank, a comment, a CALLSIGN line or a skipped Cabrillo line becomes one
  entry or is set aside as unreadable, and never both.
- A Cabrillo line that holds a contact after its tag is never skipped, unless it's a comment or a
  QTC. Recognizing the contact is only tested, and so is refusing one in a received exchange.
- Exact repeats and serials are recognized as described above, and so are similar calls.
- Two logs from one station are never checked together.
- A Cabrillo log that has entries is checked only if one of them gives its station as the own call.

This is proved of the verdicts:
- Every entry gets one verdict, and it's the one that the table of verdicts gives. A duplicated
  entry names a paired or an earlier entry that it really repeats.
- Entries are paired only as the rules above allow. So if my entry is confirmed, its partner is in
  the log of the station that I named, on the same band and within the tolerance, and sent what I
  received. No station confirms itself.
- No entry is paired with two others, so none confirms two. Of the lines in a log that say exactly
  the same, at most one earns credit.
- An X-QSO never earns its own station credit, and confirms at most one entry.
- An entry outside the period is never confirmed, and no entry is marked as repeating it. An entry
  inside is never marked as outside.
- A period that covers every entry changes no verdict.
- No entry is paired with one in a different mode, or is marked as a duplicate of one.
- Two twins both earn credit only if the other log shows both contacts: each one's partner has my
  call right, or has what that twin alone sent.
- If I claim a contact within the period and copied it correctly, it or a twin of it is confirmed.
  The other operator's entry may have my exchange wrong, have a call that's only similar to mine, or
  be outside the period. Its band, mode and time still have to fit. This is proved only where
  neither line is an exact repeat, and no third entry could be paired with either.
- The order of the logs changes no verdict.

This is proved of a report:
- It has one row for each entry of the log, in the log's order, with that entry's line number and
  verdict.
- Each verdict's total is the number of rows that give it, and the totals add up to the log's
  entries and unreadable lines.

### Checked on every run
The search for the best pairing isn't proved. A proved check judges its answer, and stops the
program before any report is written if it can't show that it's the best. The verdicts are proved
from that check, and these rest on it most directly:
- No entry is in two pairs. No other pairing has more right entries, whether or not they earn
  credit, unless it uses a pair that was set aside for a twin. So with no X-QSO and no entry outside
  the period, no such pairing confirms more.
- Before the second chances, the pairing has the highest score of those with as many right entries.
  A second chance takes away no credit, and breaks up only a pair in which neither entry is right.
- Two entries that could be paired aren't both left unpaired, unless one gave way and has a
  confirmed twin.
- Even if other entries compete, a correct, claimed entry within the period that could be paired
  with the other log's goes without credit only if it has a confirmed twin, or one of the two is in
  another pair that has a right entry.

The promises about twins and about the other operator's mistakes rest on it too.

### Only tested
These are tested, and not proved:
- Splitting a file into lines and a line into fields, recognizing its format, blanks, comments, tags
  and CALLSIGN lines, and reading times, bands, frequencies, modes, calls, own calls and exchanges.
- That one matching own call is enough, and which own call a refusal gives.
- Reading `--start` and `--end`, and which side of the period a report says that an entry is on.
- That claimed contacts in one mode get the same verdicts, whichever format each log is in.
- That the best pairing takes a QSO with a miscopied call before an X-QSO that says the same. That
  holds only for the first such QSO, so an X-QSO may be paired in place of a second.
- That the search always passes its check, and how long it takes.
- The order in which second chances are given, and in which entries are paired anew.
- That the order of a log's lines doesn't change the verdicts.
- A row's other columns and its explanation, the list of unreadable lines, the layout, the summary's
  table, saving the files and replacing only reports, and the exit codes.

The tests compare small random contests with a slow model that tries every pairing, and with
simulated contests whose true contacts are known. They also run random contests through the whole
command, and compare the words of every report and of the summary with a model's.

## Size
A million entries took 6 seconds and 750 MB, or 20 seconds with a tolerance of a day. Five million
took 40 to 50 seconds and 4 to 7 GB, in either format. A line that's logged over and over costs
about as much as any other, whether or not its call is right: 400,000 copies took just over a
second.

Two kinds of input remain slow, and honest logs are unlikely to look like either:
- Most entries fit hundreds of others. Time and memory then grow much faster than the logs. Ten
  nearly identical calls that logged only each other, 8,000 times in 20 minutes, took up to 9
  seconds. Two stations that each logged the other 8,000 times in one minute, with different
  exchanges, took 6 seconds and 3.5 GB.
- A few similar calls log each other every minute without a break, with mistakes that make a great
  many pairings tie. The worst that's known is three logs with six entries a minute in all, which
  is `tangle` in test/large.sh. A day of those took just over a second and 240 MB, and 16 days took
  20 seconds and 2.2 GB. With a tolerance of 10, a day took 3 seconds, and with 30 it took 16.

## Finding your way in the code
A run passes through these modules in src/, in this order.

| Job | Modules |
|-|-|
| Read the options and the files | main |
| Read one log | logbook, with callsign_line, entry, cabrillo, marks and period |
| Find the entries that may be paired | pairing, with evidence, calls and twins |
| Find the best pairing, and check it | search_order, blossom and matching |
| Give second chances | second_chance and waiting |
| Reach the verdicts | contest and repeats |
| Word the reports | report and totals |

To see what's claimed, start with `cross_check` in src/contest.stet, whose terms are in
src/promises.stet. The longer proofs are in src/proofs/. The tests in src/verdicts/ show the rules
one example at a time, src/main.tests runs the whole command, and the scripts in test/ run it on
large logs. NOTES.md has the rules that any change must keep.

Before you commit a change, run `stet prove --thorough` and `stet test --thorough --scripts`.
