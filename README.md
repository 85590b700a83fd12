# crosscheck

Cross-checks the logs of an amateur radio contest. It pairs each entry with at most one entry in the
other station's log, and writes each entrant a report.

Build it with `stet release`, and then try it on the three logs in example/:

    out/main example tmp/reports --tolerance 3

That saves a report for each station, such as tmp/reports/K1ABC.txt, and prints the totals:

    station  confirmed  miscopied  duplicated  absent  uncheckable  unreadable
    G4AAA    2          0          0           0       0            0
    K1ABC    1          1          1           1       1            0
    W2XYZ    1          1          0           0       0            0

The tolerance is how many minutes two logs' times for a contact may differ by. It's 5 by default.

## Logs
Each file in the folder is one station's log, whatever its name. Hidden files and subfolders are
skipped.

    CALLSIGN: K1ABC
    # time, band, call, sent, received
    2027-01-02 12:00, 20m, W2XYZ, 599 001, 599 007

Times are in UTC, and a band is a wavelength such as 20m or 70cm. Case, extra spaces and the leading
zeros of an exchange's numbers are ignored, and so are blank lines and lines that begin with `#`.

| Exit code | Meaning |
|-|-|
| 0 | Every line was checked. |
| 1 | Some lines were unreadable. They're listed on standard error and in their owners' reports, and they confirm nothing. The rest were checked. |
| 2 | No reports were written, because an argument is wrong, a file isn't a readable log, or two logs are from one station. |
| 3 | A report or the totals couldn't be written. |

## Verdicts
| Verdict | The entry |
|-|-|
| confirmed | is paired, and has the other station's call and exchange right. Only this earns credit. |
| miscopied | is paired, but has the call or the exchange wrong. The report gives the right one. |
| duplicated | isn't paired, and repeats a paired or an earlier entry: it has the same call and band, and either a time within the tolerance or the same two exchanges. |
| absent | is none of those, and the station that it names sent a log. |
| uncheckable | is none of those, and that station sent no log. |

Two entries in different logs may be paired if they're on the same band and within the tolerance,
and one of these holds:
- Each names the other's station.
- One does, the other names a similar call, and at least one exchange agrees. A similar call has up
  to two characters wrong, missing or added, or differs only by parts such as DL/ or /QRP.
- One does, and both exchanges agree and are serials, which their logs send to no other call.

A line that says exactly what an earlier one does is never paired with the station that it names.

Of all the pairings that this allows, one that confirms the most entries is chosen. Ties go to the
pairing with the highest score. A pair scores its points below, less 1/1440 of a point for each
minute between its two times, up to 1,439 minutes. So closer times decide between equal points, and
outweigh a point only if they save more than a day in all.

| The pair | Points |
|-|-|
| has no mistake | 9 |
| has both calls right, and one exchange | 4 |
| has both calls right, and neither exchange | 2 |
| has a miscopied call | 1 |

## What's proved
These are proved of the verdicts, starting from the entries as they were read:
- Every entry gets one verdict.
- A confirmed entry's partner is in the log of the station that it names, on the same band and within
  the tolerance, and sent what the entry received. No station confirms itself.
- No entry is paired with two others, so none confirms two.
- An entry is marked miscopied only if its own call or received exchange differs from what its
  partner's log gives.
- An entry that's copied correctly may still be paired, and then earns credit, whatever exchange the
  other operator wrote down and whatever similar call, unless either line is an exact repeat.
- The order of the logs changes no verdict.

That no allowed pairing confirms more is **checked on every run**. The search for the best pairing
isn't proved, but a proved check judges its answer, and stops the program before any report is
written if it can't show that it's the best.

These are only tested: reading the logs, spotting exact repeats and serials, which calls are similar,
that the pairs allowed are just those above, the tie-breaking, the choice among duplicated, absent
and uncheckable, and the reports. The tests compare small contests with a slow model that tries
every pairing, and with simulated contests whose true contacts are known.

## Size
A million entries took 5 seconds and 750 MB, and five million in 10,000 logs took 30 seconds and
3.8 GB. It's much slower if most entries fit hundreds of others: ten nearly identical calls that
logged only each other, 8,000 times in four hours with the same three exchanges, took 23 seconds.
