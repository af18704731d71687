# Notes

## Open questions
None.

## What must always hold
1. I'm never offered a dead end. Every option is part of a whole round trip that has everything
   I've already chosen.
2. I can make every connection, and I never fly home before I've arrived.
3. I'm never quoted a fare whose conditions my trip breaks.
4. The price beside an option is one I can really have by going on from it, and no trip with that
   option is cheaper.
5. No trip is hidden from me, whatever order I choose things in.
6. Every date and time is the one on the clock at that airport, even after a night in the air.
7. The itinerary that prints is the trip I was looking at, and its fares add up to the price I saw.
8. No itinerary prints whose first flight has left, or whose fares can't be booked, at the moment that
   I press p.
9. Every trip that's shown, priced or printed is within all the limits on screen.
10. No trip within my limits and choices is hidden, and each price is the lowest among those trips.
11. No limit leads me to a dead end, whatever order I work in.
12. All of these still hold after an update, and I see the new price before I can print it.
13. Going back gives me the very flights that I marked.
14. Marking changes no choice, option or price.
15. Keys that I type during the start do what they'd do after it, even if I've stopped and resumed it.
16. However the fares are ordered, an option's journey is shown with the shortest stay at its price, and
    then the quickest trip.
17. When b refuses, a p right behind it prints nothing.
18. While Ctrl-Z has it stopped, my terminal is as it was before I ran it.

## Other rules
- A stay is counted in nights at the destination, from the local date of landing to the local date of
  the flight home. A night in the air doesn't count.
- A fare covers one whole journey in one direction, however it's routed. A round trip takes two fares,
  and the stay has to satisfy both. Fares for single flights aren't added up to price a connection.
- The longest connection comes from the airline's data, for each airport. Long ones may be slow.
- A journey never passes through an airport twice. Any other detour is allowed unless the fare's
  `via` or `max_stops` rules it out.
- Turning around at the destination takes that airport's minimum connection time. A flight that
  keeps its number through a stop needs that time too.
- Prices are for one traveler, in one currency that isn't named. Seats aren't counted.
- If trips tie on price, stay and travel time, which of them is shown can depend on the order of fares.csv.
  So can which of an option's journeys is shown, if their trips tie on price and travel time.
- A flight that had left at the start, or at the last update, isn't offered. A flight has left from
  the very moment of its departure.
- If p is refused for several reasons, it names the flight first, then the fare out, then the fare home.
- After a refusal, the mouse does nothing either. Ctrl-C still quits.
- An update keeps the mark on the same flights, at their lowest price now. If one has left, or no fares
  cover them any more, the mark goes and the bottom line says so. It isn't counted as a choice.
- The mark is of flights. If two pairs of fares cost the same on them, b may show the other pair.
- For an update, the choices that b makes come after all the limits that were set then. If I've already
  chosen just those, in any order, b leaves their order alone.
- An update counts `--days` from its own date.
- Keys typed between the Enter that updates and the updated screen are dropped, except q and Ctrl-C.
  Everywhere else, keys can be typed ahead.
- Keys typed before the program has begun to run count too, but the terminal has already acted on any
  Backspace or Ctrl key among them. A Ctrl-J there is an Enter, since the terminal makes them the same.
- So do keys typed right behind `fg` during the start, in the moment before the program has resumed. But if
  `bg` came before that `fg`, the keys of that moment are dropped.
- Keys that reach the program in one burst with Ctrl-Z, and behind it, are dropped. The shell doesn't get them.
- A limit goes by the date and the minute on screen, so in an hour that the clocks repeat, 01:30 means
  both times that they show it.
- `any` can follow the first one, two or three words of a limit, as in `home any`. Alone, it isn't a limit.
- Typing a limit that's already set changes nothing, so it keeps its place in the order. A new one that
  rules out no trip is still listed, and can be undone.
- `29 Feb` with no year is the next leap day. A month has three letters.
- `29 Feb 2100` is refused for its year, though it isn't a date either. Every flight on sale counts toward
  the years, even one that no fare covers.
- While a limit is being typed, the list of options doesn't move. Ctrl-C still quits.
- Esc with another key right behind it counts as both keys. So Alt and a letter is Esc and that letter.
- Ctrl-L, which redraws the screen, doesn't count as the key that clears `Updated` or `Can't go back`.
  Nor does the mouse, so p still does nothing after a click.
- A fare's `advance_days` count from the date of booking at the airport where its journey starts.
- `--days` limits every flight of a trip, including the last one home.
- A departure in an hour that the clocks skip is put off by that hour. One in an hour that they
  repeat flies the first time.
- A departure that's put off past midnight shows its new date, and fares go by that. `--days` and the
  rule on flight numbers below go by its date in the timetable.
- Time zones come from a copy of the IANA database in the program, so it needs rebuilding when a
  country changes its clocks.
- The codes in a `via` may be separated by line breaks as well as spaces.
- Two lines of the timetable can't have one flight number leave one airport on the same date.
- If the files have a mistake, or no round trip is on sale, the program says so and exits with 1.
