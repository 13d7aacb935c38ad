# Notes

## Rules that must always hold
1. A position belongs only to the animal that was wearing the collar at that time.
2. No public square includes protected ground.
3. No public square stands for fewer distinct animals than the board requires.
4. The public sees nothing newer or finer than the policy allows.
5. Without the current sharing policy, no public map is written.
6. Impossible jumps and collars lying still are never counted as caribou movement.
7. Every animal counts equally, however often its collar reports.
8. Nothing that a collar sent after it lay still or was found carried counts under that fitting, however long before the season that was.
9. A stop or a ride under one fitting never costs the collar's next fitting a position.
10. The collar service learns nothing from the register but the one time that positions are asked for from.
11. A place that the current policy doesn't name leaves no trace on the public map.
12. Places never change which squares are shown, their shades, or any figure that the report has without them.
13. A position that was set aside never puts an animal at a place.
14. Another herd's positions never add a square or change a shade on a herd's map.
15. Every step in a herd's season counts in some week, unless it spans a whole silent week.
16. With `--herd`, travel under another herd's entry is in none of this herd's figures.

## Other rules
These add to what SPEC.md and README.md say.

### The register
- A date with no time leaves out that day in every time zone, so a fitting with one starts at noon UTC the next day. A position from the very moment that a collar changed animals is the new animal's.
- Two dates are compared by the calendar, so a collar can change animals on one day. A date and a time overlap only if they would in every time zone. An exact repeat of an entry is no overlap.
- Entries to correct are listed once each, by animal and date. A backward entry's positions count as "While not fitted", unless another entry covers them.
- All names are compared exactly. A blank name, a name with any kind of space at either end or a date that can't be read makes the whole register unusable. Of several unknown fields, the message names the first, and counts entries from 1. A field beside the list of entries is ignored.

### Positions, jumps, stops and rides
- A repeated position counts once. One with missing or impossible coordinates, or at 0°, 0°, is a failed fix. Those are counted for the season and 7 days either side.
- From one position to the next, a caribou can go 60 km an hour, but no further than 15 km plus 5 km an hour, and 100 m is allowed for GPS error.
- The shortest route settles a tie over which jumps to remove. They're removed for each fitting, and again for the whole route of an animal that has several in the season. Such an animal counts once.
- A stop may have at most 2 strays in a row, and nothing counts from its first position on. Stops are looked for with the jumps removed, and also in the positions as they were sent, at any place that the animal could have reached.
- A ride begins at the first daily position whose step to the next is too fast, and that position is the last to count. "Collars carried" gives its time and place. A collar that had stopped by then is listed only as lying still.
- Jumps, stops and rides are looked for in all that was fetched under a fitting. A stop, a ride or a "Last heard" from outside the season has its own date and place, but figures and the map cover only the season.
- "Collars carried" follows "Collars lying still", and both are ordered by animal and then by date. Of several positions from a still collar's last moment, the northernmost is taken, and then the easternmost.

### Travel
- Of two positions that are equally near noon UTC, the earlier is the day's.
- Weeks count from the season's first day. If an animal's week is too short for a pace, the week's own days take in the nearest one before and after, then the nearest two, and so on. The position from the week before is the first of those.

### With `--herd`
- A herd that no entry has is refused before any positions are asked for. One whose entries are all disputed has no animals and no squares.
- Another herd's positions never decide what's a jump, so a position that's a jump only from those is used. Instead, an entry is treated as following a stop or a ride if the animal last wore that collar under another herd's undisputed entry in the season. Any jump then comes off the end of the herd's earlier entries.
- The register alone says which steps are cut for time in another herd. The other herd's entry counts even if it's disputed, has no positions or has the same bare date at both ends. It doesn't if it's backward, or ends at the moment that it begins.

### The public map
- The map uses positions from before the last UTC midnight that's at least the policy's delay ago.
- Grid lines count from the equator and Greenwich. A position on a line is in the square to its north or east.
- A square that only touches a protected area's edge or corner is withheld too, even across the 180th meridian or at a pole. An area with backward bounds makes the policy unusable, so one that crosses that meridian has to be given as two.
- The shades are thirds of the busiest square that's shown, and a square on the line gets the lighter one.
- If the policy allows no square, a map is still written, and says so.

### Places
- Animals' steps, distances and the maps cross the 180th meridian, though places can't. The limit of 180° goes by an edge's longitudes as written, even for an area's closing edge. An edge or a step of exactly 180° doesn't cross that meridian.
- Coming within a millimetre of a place counts as touching it. A step counts for the day on which it ends, and both of its positions have to be in the season.
- Places and herds are ordered by the Unicode code points of their names. The first in that order wins a tie for the nearest spot, and distances are compared before they're rounded. Halves round up, in "Time there" and in "Nearest spot".
- A `public_places` of null names no place. A name that matches no place is listed once, in the policy's order, and only with `--places`.
- A place is in view if any part of it is inside the frame, even just an area's inside, whatever its `near_km`. A map that widens still shows all the ground that it did, and the spot nearest its middle is found along the ground.
- A name goes where it covers no other, if there's such room beside its place, and is set smaller if it's too long for the frame. Spots choose first. Areas that surround the frame choose last, and take the free room nearest the middle, or the middle itself if there's none.

### The command
- A season that hasn't started is refused, and so is one file for both the report and the map, even by way of a link.
