# Reviews

## 2027-01-07, at c5ed9a3
One bug. The options, prices, dates and marks were right in everything that I tried.

### Bug: Enter is lost if it's typed while the program starts, though the other keys count
**Input.** Take the airline that test/large.py writes, which needs about 8 seconds to start. From a shell, run
`roundtrip large --now 2027-03-01T12:00:00Z`. Before the first screen appears, type Down, Down, Enter, 2,
Down, Enter. Once it has appeared, press p.

**Right answer.** From H2 and To S46 are chosen, and p prints H2 to S46 at 424.00, as it does if the same
keys are typed after the screen appears. NOTES.md says that keys are dropped during an update, and
"Everywhere else, keys can be typed ahead."

**What it did.** The arrows and the 2 work, but neither Enter does, and nothing says so. Nothing is chosen,
and p prints another trip, S29 to H1 at 200.00.

Limits are hit too. Typing `lnights 5-8`, Enter, `lhome lands by 22 Apr`, Enter during the start sets
neither, and leaves the line `Limit: nights 5-8lhome lands by 22 Apr`. It also shows on `sample`, if the keys
are sent to the terminal as the program is launched: with the same `--now`, Down, Enter, 2, Down, Enter, p
prints SFO to HNL, where it should print HNL to SFO.

### For the owner to decide
I saw each of these happen. None breaks a rule as it's written.

1. **A time without its colon is taken for a year.** `home lands by 22 Apr 2100`, meant as 21:00, is accepted
   and listed as `home lands by Thu 22 Apr 2100`. That looks right at a glance, but rules nothing out: on `sample`,
   p then printed a trip that lands in March 2028. `out leaves from 5 Mar 0900` is likewise the year 900.
   Should a year that far from the flights on sale be refused?
2. **b doesn't go back while a later limit rules the mark out.** This is NOTES.md's open question. If `bp` is
   typed together, p prints the trip on screen, and the refusal is gone before it can be read. With the ticket's
   airline, m, `nights 1` and `bp` printed a trip at 600.00, where the marked one was 200.00. Should p be held
   back after a refused b?
3. **b can bring back other fares, with other conditions, at the same total.** With two fares that don't mix,
   A at 100 out and 200 home and B at 200 out and 100 home, a trip marked on A prints on B if Flights home is
   open. The flights are the marked ones. Should the mark keep the fares too?
4. **A long update can't be quit until it's done.** On the large airline with three broad limits, a Ctrl-C
   typed one second into the update ended the program 46 seconds later. Is that wait acceptable during a call?
5. **Some first choices are slow.** On the large airline, a Day out took about two fifths as long as the start,
   and a Via out three fifths. README.md's "about a second" held only for a Day home.

### What I tried
- The built program on a terminal, against a separate list of every trip, on 229 random airlines with clock
  changes at midnight, half-hour changes, the date line and the year 2040. Each had 35 random steps of choosing,
  clicking, limits, m, b, u, r and s, and then p. Every list, price, mark and printout agreed. I left out
  America/Havana, whose winter of 2026-27 differs between the program's zone data (2026f) and mine (2025b).
- About 70 odd or broken files: a byte order mark, CR LF, files cut short, a column or a whole file twice, and odd
  prices, times, dates, zones and cities. Each was read rightly, or refused with its line.
- Refusals and updates on the running clock, with a mark that's repriced and a limit that's let go.
- Pastes, Tab and clicks in the `Limit:` line, extreme limits, `--days` 0 and 65535, and screens down to 1 by 1.
- Speed with 127,000 seasonal fares, with a fare for each day, and with long connections. Only the long
  connections are much slower, as README.md says.
