# Notes

## What must always hold
1. I'm never offered a dead end, and no limit leads me to one, whatever order I work in. Every option is
   part of a whole round trip that has everything I've already chosen.
2. No trip within my choices and limits is hidden from me, whatever order I choose things in. The price
   beside an option is the lowest among those trips that have it, and I can really have it by going on
   from there.
3. Every trip that's shown, priced or printed is within all the limits on screen.
4. I can make every connection, and I never fly home before I've arrived.
5. I'm never quoted a fare whose conditions my trip breaks.
6. Every date and time is the one on the clock at that airport, even after a night in the air.
7. However the fares are ordered, an option's journey is shown with the shortest stay at its price, and
   then the quickest trip.
8. The itinerary that prints is the trip I was looking at, and its fares add up to the price I saw. None
   prints whose first flight has left, or whose fares can't be booked, at the moment that I press p.
9. All of these still hold after an update, and I see the new price before I can print it.
10. Marking changes no choice, option or price, and going back gives me the very flights that I marked.
    When b refuses, a p right behind it prints nothing.
11. Keys that I type during the start do what they'd do after it, even if I've stopped and resumed it.
12. While Ctrl-Z has it stopped, my terminal is as it was before I ran it.

## Other rules
**Trips and fares**
- A stay is counted in nights at the destination, from the local date of landing to the local date of
  the flight home. A night in the air doesn't count.
- A fare covers one whole journey in one direction, however it's routed, and the stay has to satisfy both
  of a trip's fares. Fares for single flights aren't added up to price a connection.
- A journey may take any detour that doesn't come back to an airport, unless the fare's `via` or
  `max_stops` rules it out.
- A flight that keeps its number through a stop still needs that airport's minimum connection time.
- Prices are for one traveler, in one currency that isn't named. Seats aren't counted.
- If trips tie on price, stay and travel time, which of them is shown can depend on the order of fares.csv.
  So can which of an option's journeys is shown, if their trips tie on price and travel time.

**Dates and times**
- A flight has left from the very moment of its departure.
- A fare's `advance_days` count from the date of booking at the airport where its journey starts.
- `--days` limits every flight of a trip, including the last one home. An update counts it from its own date.
- A departure in an hour that the clocks skip is put off by that hour. One in an hour that they repeat
  flies the first time. If it's put off past midnight, it shows its new date, and fares go by that, but
  `--days` and the rule on flight numbers below go by its date in the timetable.
- Time zones come from a copy of the IANA database in the program, so it needs rebuilding when a
  country changes its clocks.

**Limits**
- A limit goes by the date and the minute on screen, so in an hour that the clocks repeat, 01:30 means
  both times that they show it.
- `any` can follow the first one, two or three words of a limit, as in `home any`. Alone, it isn't a limit.
- A new limit that rules out no trip is still listed, and can be undone.
- A month has three letters. `29 Feb` with no year is the next leap day.
- `29 Feb 2100` is refused for its year, though it isn't a date either. Every flight on sale counts toward
  the years, even one that no fare covers.
- While a limit is being typed, the list of options doesn't move.

**Printing and the mark**
- If p is refused for several reasons, it names the flight first, then the fare out, then the fare home.
- The mark is of flights. If two pairs of fares cost the same on them, b may show the other pair.
- For an update, the choices that b makes come after all the limits that were set then. If I've already
  chosen just those, in any order, b leaves their order alone.

**Keys**
- The mouse doesn't clear `Updated` or `Can't go back`, so p still does nothing after a click. Ctrl-L
  doesn't clear `Updated` either.
- Esc with another key right behind it counts as both keys. So Alt and a letter is Esc and that letter.
- Keys typed before the program has begun to run count too, but the terminal has already acted on any
  Backspace or Ctrl key among them. A Ctrl-J there is an Enter, since the terminal makes them the same.
- Keys typed right behind `fg` during the start, in the moment before the program has resumed, have two
  accepted limits. The terminal has acted on them in that same way. And if `bg` came before that `fg`,
  they're dropped.
- Keys that reach the program in one burst with Ctrl-Z, and behind it, are dropped. The shell doesn't get them.

**The files**
- The codes in a `via` may be separated by line breaks as well as spaces.
- Two lines of the timetable can't have one flight number leave one airport on the same date.
