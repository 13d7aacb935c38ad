# Caribou Season Summary

A command for an Inuit wildlife board. It fetches collar positions and the board's register of
fittings, sets aside impossible jumps and collars that lay still or were carried, and writes two files:

- **The board's report** (HTML, readable only by the account that ran the command) has each herd's
  routes and weekly movement, each animal's figures, and what was set aside or withheld.
- **The public map** (SVG) has only the delayed grid squares that the board's sharing policy allows.

## Running it

Try it on an invented herd, with stand-ins for both services:

    stet build
    python3 demo/services.py tmp/main --from 2026-04-01 --to 2026-06-30 \
      --report tmp/report.html --map tmp/map.svg --places

For real data, set `BOARD_URL`, `BOARD_TOKEN`, `COLLARS_URL` and `COLLARS_TOKEN`, and run `tmp/main`
by itself with the same options. Days are in UTC, and the season includes both dates.

| Exit code | Meaning |
|---|---|
| 0 | Both files were written. |
| 2 | An option or a setting is wrong, or the register has no such herd. Nothing was written. |
| 3 | The register, a page of positions or the places couldn't be had, or broke a rule. Nothing was written. |
| 4 | There's no current sharing policy. Only the report was written, and any earlier map is left as it was. |
| 5 | A file couldn't be saved. |

## Travel

Each animal's figures come from its position nearest noon UTC on each day, and a herd's are their
average. Travel follows those positions, and net movement is the straight line from first to last.
Both are paces, in kilometres a day, and a pace needs 24 hours of steps between those positions.

If an animal has a used position in the week before, its week's travel and net movement start from the
last daily position of that earlier week. A week that still spans under 24 hours takes in the days on
either side. Otherwise, a step across a whole silent week counts only for the season. A week's center
and its count of animals go by its own positions.

## One herd at a time

With `--herd NAME`, such as `--herd Beverly`, both files cover only the register's entries whose herd
is exactly NAME. The report's title and the line under the map's heading name it. A square then needs
the policy's minimum of that herd's animals, and is shaded against that herd's busiest. An animal that
changed herds counts just for its time under this one's entries. The option works with `--places`.

If an animal leaves the herd and comes back, the step that spans its time under another herd's entry
adds no distance and no time to any figure. It reaches no place, and is a gap in the line on the route
map. Net movement adds up the straight lines of the remaining stretches, with their directions, over
those stretches' time. A pace needs 24 hours of that time.

"Positions given to no animal", the count of unusable readings and the requests for positions are the
same as without the option. An entry that overlaps another herd's, for one collar or one animal, still
gets no positions. The report lists only this herd's entry to correct, so run without `--herd` to see
both.

If no entry has that herd, the command lists the register's herds and exits with 2. A herd whose
entries are all outside the season just has no animals and no squares.

## What's set aside

- **A jump** is a step that no caribou could make: more than about 20 km in an hour, or 135 km in a
  day. As few positions as possible are removed.
- **A collar is lying still** once it has stayed within 100 m for 72 hours and 3 positions. It isn't
  trusted when it moves again. A stop that begins before the fitting's first position that isn't a jump
  counts only if it also reaches its 72 hours and 3 positions before that one.
- **A collar was carried** if, with the jumps removed, it breaks the speed limit from one day's
  position nearest noon UTC to the next. What follows goes under "Jumps removed", until any stop.

After a stop or a ride, nothing counts until the collar's next fitting, even years later. The report
lists each under "Collars lying still" or "Collars carried". A still collar's "Last heard" and "Moved
since, km" go by the last position with usable coordinates that was fetched under that fitting, even
one that was removed as a jump.

"Register entries to correct" lists the entries that overlap for one collar or one animal, if they
reach into the season. Whatever the season, it also lists each that was removed before it was fitted.
Dates and times are compared as for overlaps, so equal ones aren't backward. None of these entries gets
any positions, and with `--herd` only that herd's are listed.

**To restore an animal that was set aside wrongly,** such as a cow that only rested, end her entry in
the register once the rest or supposed ride is over, and begin another at that moment for the same
collar and animal. Give a time, since a bare date leaves out about two days. If she's then further
from her last counted position than a caribou could have gone, the old entry's last positions are
removed as jumps, and never the new one's.

## Places

With `--places`, the command also fetches the board's spots, lines and areas, such as communities,
rivers and calving grounds. Without it, neither file has any.

An animal is at a place on a day if its position nearest noon UTC is within the place's `near_km`. It's
also there if its previous such position was further off and at most 72 hours earlier, and the step
between them comes that close. Edges and steps run straight in latitude and longitude, the short way
round. Distances are along the ground, to within 1%.

"Places reached" has a row for each place and each herd that was there:

| Column | Meaning |
|---|---|
| Animals | How many were there, out of the herd's animals with positions used. |
| First, Last | The earliest and the latest day on which any was there. |
| Half by | The day by which at least half of all those animals had been there. |
| Time there | Each animal's days there as a share of its days with a position, averaged over them all. |

Each herd's table gives the nearest spot to its center, as in "42 km NW of Baker Lake", and its route
map draws and names the places in view. **The public map shows only those that the policy names in
`public_places`,** even on protected ground, and none if it has no squares. Names that match no place
are listed in the report, under "Public map". If none of the spots that a map may show is in view, it
widens to take in the one nearest its middle. On both maps, the name of an area that surrounds the
whole frame goes where it covers no other, if the frame has room.

## Limits

- A flight may cost an animal's last days, which are removed as jumps: about four days for 500 km. A
  ride or a flight that the rules miss still counts. A removal in the register settles both.
- A ride that spans two entries is missed.
- A wild position that repeats for a fitting's first 72 hours still passes for a stop.
- A wild position at the very moment of a fitting's first good one can begin a stop, if it keeps
  coming back for 72 hours.
- A wild last position shows under "Moved since, km".
- After a long silence, a wild position can pass for travel.
- A page of positions with no `next` is the last.
- One unreadable reading stops the whole run.
- A failed fix, which is a reading with no usable coordinates, is counted again if it's sent again.
- Net movement takes its direction at the start, so long trips east and west leave a little that's
  northward.
- An animal with a day or two counts as much as one with the whole season.
- Without `--herd`, an animal is in the herd of its latest entry in the season, even if that entry has
  no positions.
- The map doesn't wait for a stop to become recognizable. If the policy's delay is short, a collar
  that has just dropped can count as a caribou. So does one that falls silent within the 72 hours.
- An earlier map stays when there's no current policy. It may show ground that has been protected since.
- Each map obeys the policy by itself, but comparing maps can tell more, such as the day on which a
  square reached the minimum of animals, or that another herd was in a square which one herd's map
  lacks. A gap among busy squares can hint at protected ground.
- Time in withheld squares may lighten those that are shown. That can hint that the animals spent
  long somewhere else, but not where. A policy of `"presence"` has no shades.
- Where many places crowd together, their names can overlap. Names use the reader's fonts, so
  syllabics need a font that has them, and the room for each name is a generous estimate.

## What the services send

Each service gets its own bearer token, and answers in JSON. Times follow RFC 3339. One answer
can be up to 16 MiB, so positions have to come in pages.

**The collar service: `GET /positions?from=TIME&to=TIME`.** Any `next` is sent back as `&cursor=`
to get the next page. `from` is the start of the earliest undisputed fitting that reaches into the
season, or 7 days before the season if that's earlier, so a run may fetch years of positions. That
time is all that the service learns from the register. `to` is 7 days after the season, or now if
that's sooner.

    {"positions": [{"collar": "C1", "time": "2026-05-01T12:00:00Z", "lat": 64.05, "lon": -96.1}],
     "next": null}

**The board: `GET /fittings`.** `fitted` and `removed` are times or dates. A collar that's still on
has no `removed`, or a null one. An entry with any field but these five makes the register unusable:
the command names the field, writes nothing and exits with 3.

    {"fittings": [{"collar": "C1", "animal": "BV-1", "herd": "Beverly",
                   "fitted": "2026-03-20T18:30:00Z", "removed": "2026-11-02"}]}

**The board: `GET /places`,** only with `--places`. Every field is required, and no other is allowed.
A `"spot"` has one point, and a `"line"` two or more. An `"area"` has three or more, closes itself and
includes its inside, by the even-odd rule. `near_km` is from 0 to 200. Names are distinct, aren't
blank, and have no space at either end. An edge's longitudes may differ by at most 180°, so a place
that crosses the 180th meridian has to be given as two.

    {"places": [{"name": "Baker Lake", "kind": "spot", "near_km": 50,
                 "points": [{"lat": 64.32, "lon": -96.02}]}]}

**The board: `GET /sharing-policy`.** Every field but `public_places` is required, and no other is
allowed. Without that one, no place is public. A square's height must divide 90, and its width 180.
`detail` is `"presence"`, or `"intensity"` for three shades.

    {"version": "2027-1", "valid_from": "2027-01-01T00:00:00Z", "valid_until": "2028-01-01T00:00:00Z",
     "delay_days": 14, "min_animals": 3, "detail": "intensity",
     "square_height_degrees": 0.25, "square_width_degrees": 0.5, "public_places": ["Baker Lake"],
     "protected_areas": [{"name": "Calving ground", "south": 64.3, "west": -96.4, "north": 65.4, "east": -93.6}]}

## What's proved, and what's only tested

The rules are numbered as in [NOTES.md](NOTES.md), which also has an open question and the exact rules
for jumps, stops and rides. A fitting is one entry in the register.

The proofs follow the data from the services' answers, once those are decoded, until it's handed over
for drawing. They also show that the report is saved to `--report`, and the map to `--map`, and that no
position kept under a still collar's fitting is later than its "Last heard". For every rule,
these jobs are only tested:

- **Losing nothing.** The proofs mostly say what can't get through. They don't show that every position
  in the answers is kept, though a lost one could hide a stop or a ride. Nor do they show that no good
  position is set aside, or that every allowed square and public place is shown.
- **Asking and reading:** the requests, the names of the JSON's fields, the places as they were sent,
  dates, which hours a bare date leaves out, and that the season is the one you asked for.
- **Measuring:** distances, the speed limit, an area's inside, and picking one position for each day.
- **Writing:** the report's figures and lists, both files' headings and drawings, and that the two are
  different files.

| Rule | Proved | Also only tested |
|---|---|---|
| 1. A position belongs to its wearer | Each position that an animal has, in the report or for the map, came from a collar that the register had on that animal at the time. That fitting overlaps no other for the collar or the animal. The whole register is checked. | Overlaps in the hours that a bare date leaves out, and which herd an animal is in. |
| 2. No protected ground | No public square shares even a point with any protected area that the board sent, to the nearest millionth of a degree. | |
| 3. Enough animals | Each public square has at least the board's minimum of animals inside it or on its edge, counting only positions that are old enough. Animals are told apart by their exact names, so one that's spelled two ways counts as two. | That a name with a space at either end is refused. |
| 4. Nothing too new or too fine | Only positions older than the board's delay count toward a square or its shade. Each square is a whole one of the board's grid, and is shaded only if the board allows it. A shade depends only on that square's use and on that of the busiest one shown, and never on where in the square an animal was. Squares are listed in the grid's order, and not in the order of travel. | That busier squares get darker shades, and where each shade begins. |
| 5. No policy, no map | A map is saved only after the same run has asked the board for its policy, and got one that was in force by the clock. | That the clock is read after the answer arrives, and what happens when a service or the disk fails, or two runs overlap. |
| 6. No jumps or still collars | No step between an animal's used positions breaks the speed limit, even from one collar to the next. Under one fitting, no three or more used positions in a row stay within 100 m of the first for 72 hours. | |
| 7. Animals count equally | What an animal adds to a herd's figures depends only on the positions picked for its days, and with `--herd` on when it came back from another. On the map, each animal has the same weight, which is split equally among its days, and then among each day's positions. | The averaging over a herd and its weeks, and that rounding changes no shade. |
| 8. Nothing after a stop or a ride | The download is set to start no later than any fitting that's used. Nothing counts under a fitting after the start of a stop or a ride that shows once the jumps are removed. That also goes for a stop in the positions as they were sent, if its place was judged to be within the animal's reach. One that begins before the first position that isn't a jump has to be complete before it instead. The search for a stop finds no other kind. | Judging that reach, and where the download ends. |
| 9. The next fitting loses nothing | Only one step is proved. If an animal's last fitting in the season is found to follow a stop or a ride, joining it to the earlier ones removes none of its positions. | Finding that it follows one, all other fittings, and that the positions then reach the report and the map. |
| 10. The collar service learns one time | The download is set to start 7 days before the season, or at the start of an undisputed fitting that reaches into it. | Which fittings reach into the season, and that the requests have nothing else from the register. |
| 11. No trace of a private place | Each place that's handed over for the public map is one that this run fetched, and is named in the `public_places` that the board sent. | That the file is byte for byte the same without the private ones. |
| 12. Places change nothing else | The map's squares and shades are decided without looking at the places. All that's proved here holds with or without `--places`, and places are fetched only with it. | That the report's other figures stay the same. |
| 13. Only used positions reach a place | "Places reached" is worked out from the used positions, which rules 1, 6 and 8 cover. The check of whether an animal was at a place on one day follows the rule under "Places". | That every day is checked, leaving out steps in another herd, and adding the days up into a row. |
| 14. No other herd on a herd's map | With `--herd`, only that herd's fittings give animals their positions, and the map's squares and shades come from those positions. For a given register, which ones are used depends only on what was sent under the herd's own fittings. A herd that the register doesn't have gets no files. | That nothing changes without `--herd`. |
| 15. Every step is in a week | Nothing. | The whole rule, on generated routes. |
| 16. No travel in another herd | Only that no position from another herd's entry is used, as for rule 14. | That a step across such an entry is left out of paces, places and the route map, on generated changes of herd. |

Two things do reach the map from what it doesn't show. Newer positions help to find the jumps, stops
and rides among older ones, and an animal's days in withheld squares take their part of its weight.
