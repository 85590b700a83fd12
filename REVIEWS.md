# Reviews

## 2027-01-07, after the contest period was added
### What was tried
- 65,000 random contests in both formats, with modes, X-QSOs and periods, each run twice with its
  lines and files shuffled. The small ones were compared with a search of every pairing, written
  from README.md. There was no panic and no difference.
- Simulated contests of a million entries, with zones and with serials. They took 6 to 11 seconds
  with or without a period, and 25 with a tolerance of a day. Also 150 short repeating patterns.
- Bad and extreme times, options, bands and frequencies. Latin-1, UTF-16 and odd spaces. Logs that
  were cut short, doubled or joined. Odd file names, links, pipes, a full output, and a reports'
  folder that leads back to the logs. No log was replaced.

### Bug 1: a period gives credit for a contact that isn't in the other log
Three logs, run with `--start "2027-01-02 12:00"`:

    CALLSIGN: K1ABC
    2027-01-02 11:59, 20m, W2XYZ, 599 5, 599 4

    CALLSIGN: W2XYZ
    2027-01-02 11:59, 20m, K1ABC, 599 4, 599 5

    CALLSIGN: K1ABD
    2027-01-02 12:00, 20m, W2XYZ, 599 5, 599 4

**Right:** K1ABD is `absent`, as it is without the option. W2XYZ's only entry is its contact with
K1ABC, and those two logs agree on every field. Rule 1 of NOTES.md gives credit only if the other
station has the contact too, and the ticket's option is for striking contacts out.

**Seen:** K1ABD is `confirmed: line 2 of W2XYZ's log`, with exit code 0. The same happens at
`--end`, if the two matching entries are X-QSOs, and with an unlike call such as N9QQQ if all three
sent serial 1.

It can also cost a correct operator the credit. Move K1ABC's entry to 12:00, so that it's inside,
and add a fourth log:

    CALLSIGN: W2XYY
    2027-01-02 12:01, 20m, K1ABC, 599 4, 599 5

Without the option, K1ABC is confirmed, and K1ABD and W2XYY are absent. With it, those two are
confirmed, and K1ABC is `miscopied: the call was W2XYY`. README.md says that I keep my credit if
your clock puts our first contact a minute early.

These answers do follow "the higher total wins" (rules 3 and 4), so the rules disagree here.
NOTES.md's example of that has a miscopied exchange, but here neither of the two made a mistake.

### Bug 2: a few thousand entries outside the period take minutes
K0A, K1A and K2A each send a plain log. For m = 0, 3, 6, … minutes after 2027-01-01 00:00, they have
these entries, all of the form `TIME, 20m, CALL, 5, 5`:

- K0A logs K2A at m and at m+2.
- K1A logs K0A at m+2.
- K2A logs K1A at m+1, and K0A at m+3.

Run with `--end "2026-01-03 00:00"`, as if the judge had mistyped the year.

**Right:** every entry is `outside`, about as fast as without the option. No entry fits many others,
and README.md's slow example of such a chain takes 9 seconds for six weeks.

**Seen** with `stet build`'s program:

| Logs cover | Entries | Without `--end` | With it |
|-|-|-|-|
| 24 hours | 2,400 | 0.03 s | 4 s |
| 48 hours | 4,800 | 0.06 s | 36 s |
| 72 hours | 7,200 | | 136 s |
| 96 hours | 9,600 | 0.11 s | stopped after 280 s |

As X-QSOs, with no period, the 48 hours took 37 s. Honest logs are unlikely to look like this, but
three small files are enough to hold up a whole contest's run.

### For the owner to decide
README.md or NOTES.md allows each of these. Each was seen, with exit code 0 unless it says otherwise.

1. **A contact that both logs put before the start can earn credit.** Both log it at 11:56, and
   K1ABC logs it again at 12:00, even with its next serial. With a start of 12:00, that second entry
   is confirmed by W2XYZ's early one. This belongs to the open question in NOTES.md.
2. **A contact that both logs have twice earns credit twice,** if the lines are a minute apart, even
   with the same serials. SPEC.md says that logging a contact twice never does.
3. **A correct copy can lose to two stray entries** with similar calls, if the other operator
   miscopied my exchange. SPEC.md says that nobody loses credit for the other's mistake.
4. **A Cabrillo contact can vanish with no warning,** if its tag is mistyped (`QS0:`), or it's run
   on to `END-OF-LOG:` or a `SOAPBOX:` line. It's in no report, and the other station is absent.
5. **A wrong number of exchange words gives no warning.** A wrong `--exchange-words` makes every
   entry uncheckable, as in `no log from 599`. One missing or extra sent word does that to its line,
   and the other station is absent.
6. **Some joined logs are read as one station's:** if the second CALLSIGN line is run on to `####`
   or to a `SOAPBOX:` line. The first station then gets the second's credit, and the operators who
   worked the second are told that they miscopied the call.
7. **A log that's cut short isn't noticed,** even in Cabrillo with no `END-OF-LOG:`. The stations in
   its lost lines are absent.
8. **A stray comma in your plain line leaves my entry absent** (exit code 1).
9. **A test contact hours before the start can cost someone else credit.** If W2XYZ sends serial 1
   in it and again in the contest, that's no longer a serial. So if W2XYZ miscopies that first call
   badly, the station that it worked is absent.
10. **A report can say `W2XYZ's log has no entry for it` when it has one,** in the same minute. I
    log the contact at 11:59 and again at 12:00, with a wrong exchange, and the start is 12:00.
11. **A withdrawn log's old report stays** among the new ones, and looks current.

## 2027-01-07, a second look, where the first didn't
The program hasn't changed since the review above, so its bugs and questions still stand.

### What was tried
- For time: 6,000 repeating patterns with mixed exchanges, all claimed and with no period, and 3,000
  crowded random contests of up to 2,000 entries. One pattern was slow (bug 3), and none panicked.
  Also one line repeated many times (bug 4), and fields of megabytes.
- 12,000 true contests in which just one operator miscopies, to see whether anyone else loses credit.
  Someone did in 24. The three smallest were examined, and each was a tie, as in question 12.
- 12,000 small contests with repeated QSOs and X-QSOs, of which 83 showed bug 5.
- Exchanges with signs, slashes and invisible characters, lines that are run together, and headers,
  comments and SOAPBOX text that resemble a CALLSIGN line.
- Options before the folders, swapped folders, and a folder, pipe, link or empty file in a report's
  place. Two runs at once, a run that was killed, and 3,000 logs with only 32 open files allowed. No
  log was harmed. The 23 given cases pass.

None of these bugs changes anyone's credit. The times are from `stet build`'s program.

### Bug 3: a few thousand ordinary claimed entries take minutes
This is like bug 2, but needs no period and no X-QSO. K0A, K1A and K2A each send a plain log. For
every minute m = 0, 1, 2, … after 2027-01-02 00:00, they have these entries on 20m:

| Log | Time | Call | Sent | Received |
|-|-|-|-|-|
| K0A | m+1 | K2A | 5 | 6 |
| K1A | m | K0A | 5 | 7 |
| K1A | m+1 | K2A | 7 | 5 |
| K1A | m+3 | K0A | 6 | 7 |
| K2A | m+3 | K1A | 7 | 5 |
| K2A | m+3 | K1A | 6 | 5 |

Run with no options.

**Right:** about a second at most. Without the third row, 24 hours take 0.14 s. README.md warns only
of entries that fit hundreds of others, and of X-QSOs and entries outside the period. Here no entry
has more than 55 of the other logs' within the tolerance.

**Seen:** exit code 0, after these times. The 24 hours were stopped after 30 s with each of
`--tolerance` 3, 4 and 10.

| Logs cover | Entries | Time |
|-|-|-|
| 6 hours | 2,160 | 4 s |
| 12 hours | 4,320 | 22 s |
| 24 hours | 8,640 | 209 s |

Honest logs are unlikely to look like this.

### Bug 4: one log that repeats a line with a miscopied call takes minutes
W2XYZ's log has one entry, and K1ABC's has its one line N times. Run with no options.

    CALLSIGN: W2XYZ
    2027-01-02 12:00, 20m, K1ABC, 599 4, 599 5

    CALLSIGN: K1ABC
    2027-01-02 12:00, 20m, W2XYY, 599 5, 599 4

**Right:** about as fast as with the call copied correctly, when 100,000 lines take 0.25 s. Each of
K1ABC's entries fits just one other, so README.md's warning doesn't cover it.

**Seen:** the right totals, after 3 s for N = 25,000, 15 s for 50,000, 58 s for 100,000 and 133 s for
160,000, which is a 7 MB file. Unlike bugs 2 and 3, this needs only one entrant, or one logging
program that's stuck, to hold up the whole contest's run.

### Bug 5 (minor): an X-QSO is paired in place of a QSO that says the same
Three logs, run with no options:

    START-OF-LOG: 3.0
    CALLSIGN: K2A
    QSO: 14025 CW 2027-01-02 1200 K2A 599 5 K1A 599 6
    QSO: 14025 CW 2027-01-02 1200 K2A 599 5 K1A 599 6
    X-QSO: 14025 CW 2027-01-02 1200 K2A 599 5 K1A 599 6

    CALLSIGN: K0A
    2027-01-02 12:05, 20m, K2A, 599 5, 599 5

    CALLSIGN: K1A
    2027-01-02 12:01, 20m, K9A, 599 5, 599 5

**Right:** K2A's line 4 is `miscopied: the call was K0A, …`, as it is without line 5, and line 5 is
`unclaimed: not paired`. README.md says that "the best pairing takes a QSO with a miscopied call
before an X-QSO that says the same".

**Seen:** line 4 is `duplicated: repeats line 3`, and line 5 is `unclaimed: line 2 of K0A's log`. So
K2A's totals have one miscopied too few, and one duplicated too many.

### For the owner to decide
These go on from the list above. Each was seen, with exit code 0 unless it says otherwise.

12. **A correct copy can lose on a tie to the operator who made the mistakes.** W2XYZ works K1ABD at
    12:00 (12:01 in K1ABD's log) and miscopies the zone. At 12:06 it works K1ABC, who sends the same
    zone, and logs it as K1ABD. Then W2XYZ and K1ABD are confirmed, and K1ABC is absent. With either
    mistake alone, K1ABC is confirmed. Both readings confirm two, so this follows README.md's scores,
    but it's neither of rule 4's two exceptions in NOTES.md.
13. **A slip in my CALLSIGN line costs those who copied me correctly, and not me.** If it says K1ABD
    for K1ABC, or K1ABC when I signed K1ABC/P, I'm confirmed and they're marked miscopied. There's no
    warning, even if every QSO line has the right own call. `CALLSIGN: K1ABC op W1AW` is accepted as
    the station K1ABCOPW1AW.
14. **Leading zeros are ignored only in a word that's all digits.** `599/001` is a miscopy of `599/1`,
    and so are `-05` of `-5` and `001A` of `1A`. A test has `01A` that way on purpose, but README.md
    says just that the leading zeros of an exchange's numbers are ignored.
15. **A line that's there twice can give two stations credit for one contact.** K1ABC logs W2XYZ, and
    W2XYY wrongly logs K1ABC in the same minute, with the serial that it overheard. W2XYY is absent,
    but is confirmed if K1ABC's line is doubled, though that line has W2XYZ's serial as received.
16. **Logging a contact again with the next serial can earn a second credit.** K1ABC logs W2XYZ with
    7, and a minute later with 8, sending 1 both times. W2XYZ sent 8 to K1ABD, who sent it 55 and has
    no log. Both of K1ABC's entries are confirmed, and W2XYZ is told that it miscopied K1ABD.
17. **Whatever follows an entry on its line becomes part of the received exchange,** so a correct
    copy is miscopied. That was seen with `# a remark`, a transmitter's number of 2, a final Ctrl-Z,
    and the start of the same station's second file. If it's another `QSO:`, that contact gets no row,
    and the other station is absent.
18. **If you log the wrong mode, my correct entry is absent.** SPEC.md says that nobody loses credit
    for the other's copying mistake.
19. **Serials that start again on each band aren't serials,** as is usual in VHF contests. So if you
    miscopy three characters of my call, I'm absent although both numbers agree.
20. **A log in a subfolder, such as late/, is left out with no warning.** Its contacts become
    uncheckable for everyone else.
21. **A rerun replaces a report that the judge has added notes to.** And a run that's killed, or that
    ends with exit code 3, leaves old reports among the new ones.
