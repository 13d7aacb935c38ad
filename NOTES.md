# Notes

## Open questions for the board
- **Can a wild position begin a stop if it has the very same time as the fitting's first good one?** Only a stop that begins before that position has to be complete by then. So this one still counts if it keeps coming back for 72 hours, and costs the animal its fitting.

## Rules that must always hold
1. A position belongs only to the animal that was wearing the collar at that time.
2. No public square includes protected ground.
3. No public square stands for fewer distinct animals than the board requires.
4. The public sees nothing newer or finer than the policy allows.
5. Without the current sharing policy, no public map is written.
6. Impossible jumps and collars lying still are never counted as caribou movement.
7. Every animal counts equally, however often its collar reports.
8. Nothing that a collar sent after it lay still or was found carried counts under that fitting, however long before the season that was.
9. A stop or a ride under one fitting never costs the collar's next fitting a position.
10. The collar service learns nothing from the register but the one time that positions are asked for from.
11. A place that the current policy doesn't name leaves no trace on the public map.
12. Places never change which squares are shown, their shades, or any figure that the report has without them.
13. A position that was set aside never puts an animal at a place.
14. Another herd's positions never add a square or change a shade on a herd's map.
15. Every step in a herd's season counts in some week, unless it spans a whole silent week.
16. With `--herd`, travel under another herd's entry is in none of this herd's figures.

## Other rules
- A register date with no time leaves out that day in every time zone, since the collar may not have been on yet, or any more.
- A position from the very moment that a collar changed animals is the new animal's.
- Entries that overlap for one collar or one animal are both disputed. None of their positions is used, and the report lists those that reach into the season. An exact repeat is no dispute.
- Two dates are compared by the calendar, so a collar can change animals on one day. A date and a time overlap only if they would in every time zone.
- An entry that was removed before it was fitted gets no positions, so its collar's count as "While not fitted" unless another entry covers them. It's listed to correct in every season, once, among the disputed entries by animal and date.
- Names are compared exactly. A blank name, a name with any kind of space at either end or a date that can't be read makes the whole register unusable.
- If entries have unknown fields, the message names the first, and counts entries from 1. A field beside the list of entries is ignored.
- An animal that changed collars counts once, in the herd of its latest fitting in the season. With `--herd`, it counts for its time under that herd's entries.
- A position with missing or impossible coordinates, or at 0°, 0°, counts as a failed fix. A repeated position counts once.
- If any page of positions can't be had, none is used.
- From one position to the next, a caribou can go 60 km an hour, but no further than 15 km plus 5 km an hour, and 100 m is allowed for GPS error. That's about 20 km in an hour, or 135 km in a day.
- The most positions that make a possible route are kept, and the shortest route settles a tie. That's done for each collar, and again for an animal's whole route if it changed collars in the season.
- If an animal gets the same collar again after a stop or a ride, any jump between those entries is removed from the end of the earlier one, even if that costs its last days.
- A collar is still once it has stayed within 100 m for 72 hours and 3 positions, with at most 2 strays in a row. Nothing counts from the start of that stop until the collar's next fitting.
- Stops are looked for with the jumps removed, and also in the positions as they were sent, at any place that the animal could have reached.
- A stop that begins before the fitting's first position that isn't a jump counts only if it also reaches its 72 hours and 3 positions before that one. A position from the very same moment isn't before it.
- "Last heard" and "Moved since, km" go by the last usable position that was fetched under the fitting, even a jump or one after the season. Of several from that moment, the northernmost is taken, and then the easternmost.
- With the jumps removed, the first step that breaks the speed limit, from one day's position nearest noon UTC to the next such position, is a ride. Of two that are equally near noon, the earlier is taken.
- Nothing after a ride's first position counts until the collar's next fitting. Those positions go under "Jumps removed", but any that a stop sets aside stay under "After stopping".
- "Collars carried" follows "Collars lying still", and both are ordered by animal and then by date. It gives the time and place of each ride's first position. A collar that had stopped by then is listed only as lying still.
- Jumps, stops and rides are looked for in all that a collar sent under a fitting, from its start until 7 days after the season, or until now if that's sooner. A stop or a ride from outside the season is listed with its own date and place, but figures and the map cover only the season.
- Positions are asked for from the start of the earliest undisputed fitting that reaches into the season, or from 7 days before the season if that's earlier. A fitting with a bare date starts at noon UTC the next day, when that date has ended everywhere.
- Readings without usable coordinates are counted for the season and 7 days either side.
- A herd's figures average its animals' figures, which use each day's position nearest to noon UTC. A pace needs 24 hours of steps between those.
- Weeks count from the season's first day, and have the animals that reported in them. An animal's travel and net movement start from its last daily position of the week before, if it has one there. Its center has only the week's own.
- If an animal's week is still too short for a pace, the week's own days take in the nearest one before and after, then the nearest two, and so on. The position from the week before is the first of those.
- The map uses positions from before the last UTC midnight that's at least the policy's delay ago. Newer ones still help to find the jumps, stops and rides among them.
- Grid lines count from the equator and Greenwich. A position on a line is in the square to its north or east.
- A square that only touches a protected area's edge or corner is withheld too, even across the 180th meridian or at a pole.
- A protected area with backward bounds makes the policy unusable. One that crosses the 180th meridian has to be given as two.
- For shading, each animal's weight is split equally among its days, and then among each day's positions. The shades are thirds of the busiest square that's shown, and a square on the line gets the lighter one.
- If the policy allows no square, a map is still written, and says so.
- A season that hasn't started is refused, and so is one file for both the report and the map, even by way of a link.
- A place that crosses the 180th meridian has to be given as two, though animals' steps, distances and the maps do cross it. An edge's longitudes, as written, may differ by at most 180°, even for an area's closing edge. An edge or a step of exactly 180° doesn't cross that meridian.
- Coming within a millimetre of a place counts as touching it, so a `near_km` of 0 doesn't depend on rounding.
- A step counts for the day on which it ends. Both of its positions have to be in the season.
- Place names are ordered by their Unicode code points, as herds are. The first in that order wins a tie for the nearest spot, and distances are compared before they're rounded.
- Halves round up, in "Time there" and in "Nearest spot".
- A `public_places` of null names no place. A name that matches no place is listed once, in the policy's order, and only with `--places`.
- A place is in view if any part of it is inside the frame, even just an area's inside. Its `near_km` plays no part in that.
- A map that widens still shows all the ground that it did. The spot nearest its middle is found along the ground.
- A name goes where it covers no other, if there's such room beside its place, and spots choose first. One that's too long for the frame is set smaller.
- Areas that surround the frame choose last. Each one's name takes the free room nearest the middle, or the middle itself if there's none.
- With `--herd`, only the entries whose herd is exactly that name count, and both files name the herd. Positions given to no animal, unusable readings and the requests for positions still go by the whole register.
- An entry that overlaps another herd's is still disputed with `--herd`. Each herd's report lists only its own entry of the two.
- With `--herd`, an animal's route has only that herd's tracks. So a position that's a jump only from another herd's track is used.
- With `--herd`, an entry is treated as following a stop or a ride if the animal last wore that collar under another herd's entry in the season. Any jump then comes off the end of the herd's earlier entries.
- With `--herd`, the register alone says which steps span time in another herd. The other herd's entry counts even if it's disputed, has no positions or has the same bare date at both ends. It doesn't if it's backward, or ends at the moment that it begins.
- A herd that no entry has is refused before any positions are asked for. One whose entries are all disputed or outside the season has no animals and no squares.
