# Reviews

## 2027-01-07, at c5ed9a3
One bug. The options, prices, dates and marks were right in everything that I tried.

### Bug: Enter is lost if it's typed while the program starts, though the other keys count
**Input.** Take the airline that test/large.py writes, which needs about 8 seconds to start. From a shell, run
`roundtrip large --now 2027-03-01T12:00:00Z`. Before the first screen appears, type Down, Down, Enter, 2,
Down, Enter. Once it has appeared, press p.

**Right answer.** From H2 and To S46 are chosen, and p prints H2 to S46 at 424.00, as it does if the same
keys are typed after the screen appears. NOTES.md says that keys are dropped during an update, and
"Everywhere else, keys can be typed ahead."

**What it did.** The arrows and the 2 work, but neither Enter does, and nothing says so. Nothing is chosen,
and p prints another trip, S29 to H1 at 200.00.

Limits are hit too. Typing `lnights 5-8`, Enter, `lhome lands by 22 Apr`, Enter during the start sets
neither, and leaves the line `Limit: nights 5-8lhome lands by 22 Apr`. It also shows on `sample`, if the keys
are sent to the terminal as the program is launched: with the same `--now`, Down, Enter, 2, Down, Enter, p
prints SFO to HNL, where it should print HNL to SFO.

### For the owner to decide
I saw each of these happen. None breaks a rule as it's written.

1. **A time without its colon is taken for a year.** `home lands by 22 Apr 2100`, meant as 21:00, is accepted
   and listed as `home lands by Thu 22 Apr 2100`. That looks right at a glance, but rules nothing out: on `sample`,
   p then printed a trip that lands in March 2028. `out leaves from 5 Mar 0900` is likewise the year 900.
   Should a year that far from the flights on sale be refused?
2. **b doesn't go back while a later limit rules the mark out.** This is NOTES.md's open question. If `bp` is
   typed together, p prints the trip on screen, and the refusal is gone before it can be read. With the ticket's
   airline, m, `nights 1` and `bp` printed a trip at 600.00, where the marked one was 200.00. Should p be held
   back after a refused b?
3. **b can bring back other fares, with other conditions, at the same total.** With two fares that don't mix,
   A at 100 out and 200 home and B at 200 out and 100 home, a trip marked on A prints on B if Flights home is
   open. The flights are the marked ones. Should the mark keep the fares too?
4. **A long update can't be quit until it's done.** On the large airline with three broad limits, a Ctrl-C
   typed one second into the update ended the program 46 seconds later. Is that wait acceptable during a call?
5. **Some first choices are slow.** On the large airline, a Day out took about two fifths as long as the start,
   and a Via out three fifths. README.md's "about a second" held only for a Day home.

### What I tried
- The built program on a terminal, against a separate list of every trip, on 229 random airlines with clock
  changes at midnight, half-hour changes, the date line and the year 2040. Each had 35 random steps of choosing,
  clicking, limits, m, b, u, r and s, and then p. Every list, price, mark and printout agreed. I left out
  America/Havana, whose winter of 2026-27 differs between the program's zone data (2026f) and mine (2025b).
- About 70 odd or broken files: a byte order mark, CR LF, files cut short, a column or a whole file twice, and odd
  prices, times, dates, zones and cities. Each was read rightly, or refused with its line.
- Refusals and updates on the running clock, with a mark that's repriced and a limit that's let go.
- Pastes, Tab and clicks in the `Limit:` line, extreme limits, `--days` 0 and 65535, and screens down to 1 by 1.
- Speed with 127,000 seasonal fares, with a fare for each day, and with long connections. Only the long
  connections are much slower, as README.md says.

## 2027-01-07, at 826faed
A second review, of what the first didn't try. One more bug, which is in the trip that's shown and not in its
price. The code hasn't changed since the first review, so that one's bug and questions are still open.

### Bug: among trips at one price, the order of fares.csv picks the trip, even one that's months longer
**Input.** Take the ticket's airports and flights, with FLEX in two seasons at one price:

    fare,from,to,price,weekdays,first_date,last_date,advance_days,max_stops,via,min_nights,max_nights,saturday_night,mixes
    FLEX,BOS,SFO,300,,,2027-05-31,,,,,,,
    FLEX,SFO,BOS,300,,,2027-05-31,,,,,,,
    FLEX,BOS,SFO,300,,2027-06-01,,,,,,,,
    FLEX,SFO,BOS,300,,2027-06-01,,,,,,,,

Run with `--now 2027-03-01T12:00:00Z`, and press Enter, 6, End, Enter, p. That chooses From BOS and Day home
Tue 29 Feb 2028.

**Right answer.** K1 of Mon 28 Feb 2028 out and K2 home, 1 night, at 600.00. That's what prints if FLEX is one
line each way with no dates, which sells the same trips at the same prices. NOTES.md says, "Among trips at one
price, each journey is shown with the shortest stay that its fares and the limits allow, and an option shows the
quickest of those trips."

**What it did.** It showed and printed K1 of Mon 31 May 2027 out and K2 home, **274 nights**, at 600.00. The
1-night trip is still there under Day out. Listing the later season first only moves the fault: Day out
Tue 02 Mar 2027 then gets 91 nights, where it should get 0.

"Its fares" could be read as just one pair of lines in the file, which would excuse that stay. But the rule also
fails where the stays are equal, so that only the quickest is in question. Add DEN (America/Denver, 45 to 240
minutes), and fly only these, daily:

| Flight | Route | Leaves | Minutes |
|-|-|-|-|
| K1 | BOS to SFO | 08:00 | 390 |
| K6 | SFO to ORD | 09:00 | 240 |
| K8 | ORD to BOS | 19:00 | 135 |
| K10 | SFO to DEN | 09:00 | 150 |
| K12 | DEN to BOS | 13:15 | 225 |

FLEX is 300 from BOS to SFO. From SFO to BOS it's 300 on two lines, the first with `via` ORD and the second with
`via` DEN. Choose From BOS and Day out Tue 02 Mar 2027, and press p. It should print the way home through Denver,
which takes 7h00. It printed the one through Chicago, which takes 10h15, for the same night and the same 600.00.
With those two lines swapped, it prints Denver.

### For the owner to decide
I saw each of these happen. None breaks a rule as it's written.

1. **A file that's a link to another folder is refused.** With airports.csv as a symbolic link to
   `../other/airports.csv`, as when two timetables share it, the program exits with 1 and `access is denied`. It
   also tells the agent to edit package.stet. A link to the whole folder works, and so does one inside it.
   README.md doesn't mention this. Should such links be followed?
2. **Many fares that apply at once make the start slow.** README.md's 7 seconds is for three fares on a route,
   which it doesn't say. On test/large.py's airline, year-round fares 10.00 apart took 12 seconds to start with 10
   on each route, 26 with 26, 42 with 52 and 117 with 100. README.md says that an update takes as long again. How
   many does the airline have?
3. **A `via` cell that holds only a line break allows no connection.** It looks blank in a spreadsheet. With one
   in the ticket's FLEX and no other fare, every trip through ORD was gone, without a warning. Such a cell is
   refused under `weekdays`, `min_nights` and `mixes`. Should it be refused here too?

### What I tried
All of this was through the built program, on a terminal.
- All 553 zone names with a slash that Python has, with a flight to and from each on every Sunday for a year:
  56,736 lines of the list. 539 zones agreed throughout. The other 14 are names for parts of western and central
  Canada, Morocco, Western Sahara, Cuba and Moldova. I take those for changes between my zone data (2025b) and the
  program's (2026f), but couldn't check them.
- Folders with odd names, links, files replaced while in use, cells that are all quoted, and an airport called NAN.
- Printing to a pipe, a full disk and a closed output, input that isn't a terminal, `TERM=dumb`, `NO_COLOR`, and
  several forms of `--now`.
- Ctrl-Z in the middle of a limit, and `fg` after the flight had left. The limit's text was kept, and p refused.
- SIGTERM, SIGINT and SIGHUP, which put the terminal back, and SIGTERM or closing it during a long search.
- Keys typed right behind q, p and Ctrl-C. The wheel, a click, p and a resize during a long update.
- All 17 limits with a mark on 80 by 24, resizing, and the scroll bar while the list is locked.
- On the large airline, a held arrow key, memory after an update and 40 choices and undos, and limits on nights
  with two fares for each week.
