# Reviews

## 2027-01-07, after the contest period was added
### What was tried
- 65,000 random contests in both formats, with modes, X-QSOs and periods, each run twice with its
  lines and files shuffled. The small ones were compared with a search of every pairing, written
  from README.md. There was no panic and no difference.
- Simulated contests of a million entries, with zones and with serials. They took 6 to 11 seconds
  with or without a period, and 25 with a tolerance of a day. Also 150 short repeating patterns.
- Bad and extreme times, options, bands and frequencies. Latin-1, UTF-16 and odd spaces. Logs that
  were cut short, doubled or joined. Odd file names, links, pipes, a full output, and a reports'
  folder that leads back to the logs. No log was replaced.

### Bug 1: a period gives credit for a contact that isn't in the other log
Three logs, run with `--start "2027-01-02 12:00"`:

    CALLSIGN: K1ABC
    2027-01-02 11:59, 20m, W2XYZ, 599 5, 599 4

    CALLSIGN: W2XYZ
    2027-01-02 11:59, 20m, K1ABC, 599 4, 599 5

    CALLSIGN: K1ABD
    2027-01-02 12:00, 20m, W2XYZ, 599 5, 599 4

**Right:** K1ABD is `absent`, as it is without the option. W2XYZ's only entry is its contact with
K1ABC, and those two logs agree on every field. Rule 1 of NOTES.md gives credit only if the other
station has the contact too, and the ticket's option is for striking contacts out.

**Seen:** K1ABD is `confirmed: line 2 of W2XYZ's log`, with exit code 0. The same happens at
`--end`, if the two matching entries are X-QSOs, and with an unlike call such as N9QQQ if all three
sent serial 1.

It can also cost a correct operator the credit. Move K1ABC's entry to 12:00, so that it's inside,
and add a fourth log:

    CALLSIGN: W2XYY
    2027-01-02 12:01, 20m, K1ABC, 599 4, 599 5

Without the option, K1ABC is confirmed, and K1ABD and W2XYY are absent. With it, those two are
confirmed, and K1ABC is `miscopied: the call was W2XYY`. README.md says that I keep my credit if
your clock puts our first contact a minute early.

These answers do follow "the higher total wins" (rules 3 and 4), so the rules disagree here.
NOTES.md's example of that has a miscopied exchange, but here neither of the two made a mistake.

### Bug 2: a few thousand entries outside the period take minutes
K0A, K1A and K2A each send a plain log. For m = 0, 3, 6, … minutes after 2027-01-01 00:00, they have
these entries, all of the form `TIME, 20m, CALL, 5, 5`:

- K0A logs K2A at m and at m+2.
- K1A logs K0A at m+2.
- K2A logs K1A at m+1, and K0A at m+3.

Run with `--end "2026-01-03 00:00"`, as if the judge had mistyped the year.

**Right:** every entry is `outside`, about as fast as without the option. No entry fits many others,
and README.md's slow example of such a chain takes 9 seconds for six weeks.

**Seen** with `stet build`'s program:

| Logs cover | Entries | Without `--end` | With it |
|-|-|-|-|
| 24 hours | 2,400 | 0.03 s | 4 s |
| 48 hours | 4,800 | 0.06 s | 36 s |
| 72 hours | 7,200 | | 136 s |
| 96 hours | 9,600 | 0.11 s | stopped after 280 s |

As X-QSOs, with no period, the 48 hours took 37 s. Honest logs are unlikely to look like this, but
three small files are enough to hold up a whole contest's run.

### For the owner to decide
README.md or NOTES.md allows each of these. Each was seen, with exit code 0 unless it says otherwise.

1. **A contact that both logs put before the start can earn credit.** Both log it at 11:56, and
   K1ABC logs it again at 12:00, even with its next serial. With a start of 12:00, that second entry
   is confirmed by W2XYZ's early one. This belongs to the open question in NOTES.md.
2. **A contact that both logs have twice earns credit twice,** if the lines are a minute apart, even
   with the same serials. SPEC.md says that logging a contact twice never does.
3. **A correct copy can lose to two stray entries** with similar calls, if the other operator
   miscopied my exchange. SPEC.md says that nobody loses credit for the other's mistake.
4. **A Cabrillo contact can vanish with no warning,** if its tag is mistyped (`QS0:`), or it's run
   on to `END-OF-LOG:` or a `SOAPBOX:` line. It's in no report, and the other station is absent.
5. **A wrong number of exchange words gives no warning.** A wrong `--exchange-words` makes every
   entry uncheckable, as in `no log from 599`. One missing or extra sent word does that to its line,
   and the other station is absent.
6. **Some joined logs are read as one station's:** if the second CALLSIGN line is run on to `####`
   or to a `SOAPBOX:` line. The first station then gets the second's credit, and the operators who
   worked the second are told that they miscopied the call.
7. **A log that's cut short isn't noticed,** even in Cabrillo with no `END-OF-LOG:`. The stations in
   its lost lines are absent.
8. **A stray comma in your plain line leaves my entry absent** (exit code 1).
9. **A test contact hours before the start can cost someone else credit.** If W2XYZ sends serial 1
   in it and again in the contest, that's no longer a serial. So if W2XYZ miscopies that first call
   badly, the station that it worked is absent.
10. **A report can say `W2XYZ's log has no entry for it` when it has one,** in the same minute. I
    log the contact at 11:59 and again at 12:00, with a wrong exchange, and the start is 12:00.
11. **A withdrawn log's old report stays** among the new ones, and looks current.
