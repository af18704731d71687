# Round trip flight picker
This is a full-screen terminal program for a booking agent. It narrows one airline's round trips a choice
at a time, in any order, and shows beside each option the cheapest whole trip that still includes it.

## Taking a call
A caller wants to fly from Boston to London. They have to be home by 24 March, as late as they can, and are
flexible about the rest. Build the program, and start it on the small made-up airline in `sample`:

    stet build -o tmp/roundtrip
    tmp/roundtrip sample --now 2027-03-01T12:00:00Z --days 28

`--now` sets the clock at the start, so this call goes the same way on any day. Now press these keys:

1. Press Home, Down and Enter, to fly from Boston.
2. Press 2, Home, Down three times and Enter, to fly to London.
3. Press l, type `home lands by 24 Mar`, and press Enter, to set the caller's limit.
4. Press 8, End and Enter, to choose the last flight home.
5. Press 5, to see the flights out. The list opens at the cheapest, which is KE10 on 15 March.

A terminal of 80 by 24 then shows this:

```
Trip 1 From: BOS              2 To: LHR
Out  3 Day: 23 options        4 Via: 2 options   5 Flights: 49 options
Home 6 Day: (Wed 24 Mar 2027) 7 Via: (nonstop)   8 Flights: KE11
Limits: home lands by Wed 24 Mar 2027
Flights out ──────────────────────────────────────────── Lowest round-trip price
  KE20   ORD Fri 12 Mar 2027 18:10 > LHR Sat 13 Mar 2027 08:00 +1        867.00
  KE10   BOS Fri 12 Mar 2027 21:30 > LHR Sat 13 Mar 2027 09:00 +1        867.00
  KE10   BOS Sat 13 Mar 2027 21:30 > LHR Sun 14 Mar 2027 09:00 +1        867.00
  KE102  BOS Sun 14 Mar 2027 13:10 > ORD Sun 14 Mar 2027 14:55           867.00
  KE20   ORD Sun 14 Mar 2027 18:10 > LHR Mon 15 Mar 2027 07:00 +1        867.00┃
  KE10   BOS Sun 14 Mar 2027 21:30 > LHR Mon 15 Mar 2027 08:00 +1        867.00
  KE102  BOS Mon 15 Mar 2027 13:10 > ORD Mon 15 Mar 2027 14:55           578.00
  KE20   ORD Mon 15 Mar 2027 18:10 > LHR Tue 16 Mar 2027 07:00 +1        578.00
  KE10   BOS Mon 15 Mar 2027 21:30 > LHR Tue 16 Mar 2027 08:00 +1        578.00
Cheapest trip with this option ────────────────────────── 8 nights, total 578.00
Out: Boston to London, nonstop, 6h30                                SAVER 289.00
  KE10   BOS Mon 15 Mar 2027 21:30 > LHR Tue 16 Mar 2027 08:00 +1
Home: London to Boston, nonstop, 7h30                               SAVER 289.00
✓ KE11   LHR Wed 24 Mar 2027 11:00 > BOS Wed 24 Mar 2027 14:30




1-8 ↑↓ Enter choose l limit m mark b back s sort u undo r restart p print q quit
```

Press p. The program quits, and prints the trip that was at the bottom of the screen:

```
Round trip from BOS Boston to LHR London, 8 nights
All dates and times are local.

Out: Boston to London, nonstop, 6h30
  KE10   BOS Mon 15 Mar 2027 21:30 > LHR Tue 16 Mar 2027 08:00 +1

Home: London to Boston, nonstop, 7h30
  KE11   LHR Wed 24 Mar 2027 11:00 > BOS Wed 24 Mar 2027 14:30

Fares
  Out: SAVER                           289.00
    stay at least 3 nights
    stay at most 30 nights
    stay over a Saturday night
    book 14 days ahead
    one stop at most
    certain connecting airports only
    fly on Mon, Tue, Wed, Thu
    SAVER both ways
  Home: SAVER                          289.00
    stay at least 3 nights
    stay at most 30 nights
    stay over a Saturday night
    book 14 days ahead
    one stop at most
    certain connecting airports only
    fly on Mon, Tue, Wed, Thu
    SAVER both ways
  Total                                578.00
```

These are all the keys:

| Key | What it does |
|-|-|
| 1 to 8, Left, Right | Opens a field, at its cheapest option |
| Up, Down, Page Up, Page Down, Home, End | Moves through the options. The lowest prices are green |
| A click | Highlights an option, without choosing it |
| Enter | Chooses the highlighted option, or lets it go if it's already chosen |
| l | Opens a line for typing one of the caller's limits, such as `nights 5-8` |
| m | Marks the trip at the bottom of the screen, in place of any earlier mark |
| b | Goes back to the marked trip |
| s | Sorts by price, or back to the usual order |
| u, r | Undoes the last change, or starts over with no choice and no limit |
| p | Quits, and prints the trip at the bottom of the screen with its fares |
| q, Ctrl-C | Quits without printing. Ctrl-C does so even while a limit is being typed |

If the trip can't be booked any more, p prints nothing, and the bottom line says why. Press Enter to update
the prices, and go on from there.

That's enough to take a call. The rest of this page has the finer points, the airline's files, the program's
speed, and what's proved and what's only tested. NOTES.md has the rules that must always hold.

## Starting the program
The first argument is the folder that has the airline's files. Without `--now`, the program uses the real
clock, and with it the clock runs on from that time. `--days` says how far ahead to offer flights, which is
365 days by default. The screen suits 80 by 24 or more. It stays on the terminal if you send the itinerary to
a file, as with `> tmp/itinerary.txt`.

Keys that are typed during the start do what they'd do after it, once the first screen is up. Ctrl-C and
Ctrl-Z work at once. While the program is stopped, the terminal is as it was before, and what's typed goes to
the shell. After `fg`, keys count again, behind those from before Ctrl-Z. The start doesn't go on under `bg`.

## What the screen shows
A field's value is in parentheses if it wasn't chosen but is the only one left.

A journey is the one to three flights that go one way. Each journey is shown at its lowest price, with the
shortest stay that the limits and any fares at that total allow, and then with the quickest journey the other
way. An option shows the cheapest of its journeys' trips, and then the quickest.

## Printing and updating
The prices on screen are as of the start or the last update, so the screen never changes by itself
during a call. p checks the trip on show against the clock. If its first flight has left, or it's too
late for one of its fares' `advance_days`, nothing prints and the bottom line says why. Then only
quitting and Enter work, and the mouse does nothing.

Enter updates the options and prices to those of a fresh start, from the files as first read. Each choice
or limit is kept, in the order that they were made, if some trip has it along with those kept before it.
The bottom line counts the ones that were let go. The open field and the sort order stay, and so does the
highlighted option if it's still there. Nothing from before the update can be undone. If no round trip
is left, the program says so and exits with 1.

Keys that are typed between that Enter and the updated screen are dropped, though everywhere else keys can be
typed ahead. q and Ctrl-C still quit, but they wait for the update to finish.

If the itinerary can't be written, as on a full disk, the program says so and exits with 1.

## The caller's limits
After l, type a limit. Backspace corrects it, Enter sets it, and Esc cancels. Case and extra spaces
don't matter.

| Type | For |
|-|-|
| `home lands by 22 Apr 18:00` | `out` or `home`, `leaves` or `lands`, `from` or `by`, and then a date, a time or both |
| `out leaves from 5 Mar 2027` | A date alone, which includes that whole day |
| `out leaves from 9:30` | A time alone, which applies on every date. So a landing at 00:30 is `by 18:00` |
| `nights 5-8`, `nights 7` | The length of the stay, as the screen counts it |
| `home lands any`, `nights any` | Letting go of every limit that begins with those words |

`leaves` is about the journey's first flight and `lands` its last, each by its own airport's date and
time. Both bounds are included. A date with no year is the first on or after yesterday in UTC, as of the
start or the last update.

Four digits are always a year, so a time needs its colon. A typed year is refused if it's before the first,
or after the last, in which a flight on sale leaves or lands by its local date, whether or not a trip would
fit. The bottom line then says `No flights in that year. Write a time with a colon, as in 21:00.`, and the
line stays for correcting. That doesn't apply to a date with no year, or to a limit that's already set.

The limits are listed under the fields, and every option, count, price and trip is of the trips within
all of them. A new `nights` replaces the old one. Another limit replaces one with the same first three
words, if both have a date or neither does. A line that isn't a limit, or that no trip would fit, changes
nothing and stays for correcting. Typing a limit that's already set changes nothing, so it keeps its place in
the order. u undoes a line in one step.

## Going back to a trip
m marks the trip that p would print, whether or not it's been chosen. A line above the options names it:

    Marked: BOS to SFO, Thu 04 Mar 2027, 3 nights, 200.00

Choosing, letting go, limits, u and r leave the mark alone, and marking isn't a change to undo.

b replaces the choices with that trip's From, To, flights out and flights home, so p then prints it. The
limits, the open field and the sort order stay, and one u brings back the earlier choices. With no mark, or
with just those choices already made, b changes nothing.

While a limit rules the marked trip out, its line says `outside the limits` in place of the total, and b
only says why it can't go back. While that shows, p does nothing, so `bp` can't print another trip. Esc
clears it. So does any other key but Ctrl-L, and it then does what it usually does.

An update keeps the mark on the same flights, at their lowest price now. If one has left, or no fares cover
them any more, it lets the mark go and says so, apart from its count of choices.

## The airline's files
The folder has three CSV files in UTF-8, each with exactly these columns, in any order. The program reports a
mistake with its file and line, and exits with 1, as it does if no round trip is on sale. In a column marked *,
a cell that's empty, or has only spaces and tabs, sets no condition. One that has only a line break besides
those is refused.

A file that's a symbolic link to somewhere outside the folder is refused, with `access is denied`. The folder
itself may be a link.

| airports.csv | |
|-|-|
| code, city | As in `BOS,Boston` |
| time_zone | An IANA name with a slash, as in `America/New_York`, or `UTC`. Others are refused, since some, such as `EST`, have no summer time |
| min_connection, max_connection | The shortest and longest wait between two flights, in minutes |

| flights.csv | |
|-|-|
| flight, from, to | The flight's number, and two airports' codes |
| departs, minutes | The local time that it leaves, and how long it takes |
| weekdays*, first_date*, last_date* | The local dates that it leaves on. `135`, `1.3.5..` or `1-3-5--` is Monday, Wednesday and Friday. A range such as `1-5` is refused |

| fares.csv | |
|-|-|
| fare, from, to, price | The fare's code, and the price of one journey in that direction |
| weekdays*, first_date*, last_date* | The local dates on which that journey may start |
| advance_days* | The fewest calendar days from booking to the start of that journey |
| max_stops*, via* | The most stops, and the only airports that they may be at, as in `ORD DEN` |
| min_nights*, max_nights* | The shortest and longest stay at the destination |
| saturday_night* | `yes` if the stay has to include a Saturday night |
| mixes* | `no` if the journey the other way needs a fare with the same code |

## Speed
These times are for 60 airports and 400 flights a day for a year, with three fares on a route and a
`max_connection` of 4 hours. That airline takes about 200 MB.

| What | How long it takes |
|-|-|
| The start | About 7 seconds |
| A first choice | About a second for a Day home, 3 for a Day out and 5 for a Via |
| A choice after a flight, or b | About a fifth of a second |
| A limit | About as long as the start if it rules out little. `home lands by` a date seven weeks off takes under 2 seconds |
| An update | As long as the start, plus the time of the choices, limits and mark that it keeps. It takes twice the memory |

Three things make it slower:
- More fares on a route slow the start. With 26, it took about twice as long as with three, or a little more.
- Fares at one price take longer, since their trips have to be compared. That's up to twice as long with a
  line for each season or `via`, and eight times with ten on every route whose `min_nights` fall from line to
  line. Listing the least strict first avoids most of that.
- Long connections are slow, since every journey is listed. A `max_connection` of 8 hours takes three times as
  long to start, and 24 hours takes minutes and gigabytes. The way round that is a smaller `--days`, which
  cuts both in proportion.

## What's proved
These hold for any timetable and fares that have been read. "On sale" means as of the start or the last
update.

**What's on sale**
- The flights on sale are exactly the timetable's that hadn't left, from yesterday's date to `--days` ahead.
- Each departure and landing has the date and time of its own airport's time zone.
- Every connection is within its airport's times, and no journey comes back to an airport. The flight home
  leaves at least the minimum connection time after landing.
- Every trip meets all the conditions of both its fares, and its price is their sum.
- At the start, every trip that the flights and fares make up under these rules is on sale, with up to two
  stops each way, and no other trip is.
- The check for whether two lines of the timetable share a date is never wrong.

**Options and prices.** A trip is *left* if it's on sale, has everything that's been chosen, and is within
every limit.
- Some trip is always left.
- The fields list exactly the options of the trips that are left. So no option is a dead end, and no trip
  is hidden.
- Each option comes with the cheapest trip left that has it, and choosing the option doesn't change that
  price. The lowest price is that of the cheapest trip left.
- Given a journey, its route's fares in any order and the journeys the other way, the search picks the lowest
  price, then the shortest stay, and then the quickest trip. That an option shows the right one of its
  journeys' picks is only tested, apart from its price.

**Choices and limits**
- Choosing or letting go changes just the highlighted option. Opening, moving and sorting choose nothing.
- A new limit goes last, and any limit that it replaces is removed. Unless it's refused for its year, it's
  refused exactly when that would leave no trip. A line that's refused, or a limit that's already set, changes
  nothing.
- `any` lets go of just the limits that it names, in one change.
- Undoing brings back the choices and limits from before the last change. Starting over leaves none.

**The mark**
- Marking records the trip on show, and changes nothing else.
- Choosing, limits, undoing, starting over and going back leave the mark alone.
- The marked trip is on sale, at the lowest price for its flights.
- Going back chooses the marked trip's From, To and flights, so no trip with other flights is left. It keeps
  the limits, and is one change to undo.
- Going back changes no choice, and adds nothing to undo, if there's no mark, if the mark is outside the
  limits, or if just those choices are already made.

**Printing and updating**
- While a refusal to go back or to print stands, no trip is accepted for printing. Which keys clear a refusal
  is only tested.
- At any other time, the trip that's accepted is the highlighted option's. It's accepted exactly when none of
  its flights has left and both fares still meet their `advance_days`.
- An update has the same flights and fares as a fresh start would. That it sells every trip that they make
  up is only tested.
- An update takes the choices and limits in order, and keeps each exactly when some trip has it along with
  those kept before it. It counts the rest, and leaves nothing to undo.
- An update never moves the mark to other flights. That it keeps the mark whenever they can still be sold is
  only tested.

**Where the proofs stop.** They're about the actions above, and not about the keyboard or the screen. That a
key does its own action and nothing else is only tested, and so are reading the files, the clock and a typed
limit, and putting anything into words.

The proofs trust the time zone library and its data. They also assume that the code gets these seven things
right:
- each date's weekday, and so the dates that a line of the timetable runs on
- the instant that a local departure time stands for
- which field an option belongs in
- which option is highlighted
- which flight after an update is the same as one before it
- which limits a new one replaces
- which limits `any` names

They don't say that the program can't panic. That the cursor is on an option, and that indexes and sums
are in range, is checked as it runs.

## What's only tested
src/model.tests lists every round trip of small generated airlines, and shares no code with the program.
Those have clock changes, the date line, long flights, lines that run on several dates and every kind of
fare condition. src/booking.tests presses random keys, m and b among them, and types random limits on
them as time passes, and compares each screen, refusal, update and printout with that list. Between
them, that and fixed examples cover the following, none of which is proved:

- The call at the top of this page, which src/readme.tests takes.
- Reading the files and the command line, refusing mistakes, and passing on what was read. test/files.py tries
  links and a full disk.
- The seven things that the proofs assume, and that no flight is listed twice.
- Reading a typed limit, finding or refusing its year, the list of limits on screen, and that all of them fit.
- The `Marked:` line, that it has no price while a limit rules the trip out, and the order of b's choices.
- That keys typed during an update are dropped, and that those typed during the start count.
  test/typing_ahead.py compares random keys during and after the start, on a real terminal.
- That Ctrl-Z during the start puts the terminal back, and that keys count again after `fg`, with or without
  `bg`. That script and test/stopping.py run the program from bash and dash, and need Linux.
- What each key or click does, the words and prices on the screen, which prices are green, and
  the printed itinerary.
- That the clock runs, and is read at p and at an update. Which reason a refusal gives, that only
  quitting and Enter work after it, the field, order and highlight after an update, and exiting if
  nothing is left.
- Where a field opens, and sorting by price. The usual order has examples.
- Which trip an option shows among several at one price. src/search.tests compares that with the list too,
  on airlines whose fares are shuffled and often tie.
- That no fare condition makes the start much slower, nor do fares at one price with the least strict first,
  and that a limit isn't much slower than the start. test/busy.py checks those, and test/large.py takes a call
  on the airline under "Speed". The times there were measured by hand.

`stet prove --thorough` checks the proofs, and `stet test --thorough --scripts` runs all the tests.
