# Caribou Season Summary

A command for an Inuit wildlife board. It fetches collar positions and the board's register of
fittings, sets aside impossible jumps and collars that lay still or were carried, and writes two files:

- **The board's report** (HTML, readable only by the account that ran the command) has each herd's
  routes and weekly movement, each animal's figures, and what was set aside or withheld.
- **The public map** (SVG) has only the delayed grid squares that the board's sharing policy allows.

## Running it

Try it on an invented herd, with stand-ins for both services:

    stet build
    python3 demo/services.py tmp/main --from 2026-04-01 --to 2026-06-30 \
      --report tmp/report.html --map tmp/map.svg --places

For real data, set `BOARD_URL`, `BOARD_TOKEN`, `COLLARS_URL` and `COLLARS_TOKEN`, and run `tmp/main`
by itself with the same options. Days are in UTC, and the season includes both dates.

| Exit code | Meaning |
|---|---|
| 0 | Both files were written. |
| 2 | An option or a setting is wrong, or the register has no such herd. Nothing was written. |
| 3 | The register, the positions or the places couldn't be had, or broke a rule. Nothing was written. |
| 4 | There's no current sharing policy. Only the report was written, and any earlier map is left as it was. |
| 5 | A file couldn't be saved. |

## One herd at a time

With `--herd NAME`, such as `--herd Beverly`, both files cover only the register's entries whose herd
is exactly NAME. The report's title and the line under the map's heading name it. A square then needs
the policy's minimum of that herd's animals, and is shaded against that herd's busiest. An animal that
changed herds counts just for its time under this one's entries. The option works with `--places`.

"Positions given to no animal", the count of unusable readings and the requests for positions are the
same as without the option. An entry that overlaps another herd's, for one collar or one animal, still
gets no positions. The report lists only this herd's entry to correct, so run without `--herd` to see
both.

If no entry has that herd, the command lists the register's herds and exits with 2. A herd whose
entries are all outside the season just has no animals and no squares.

## What's set aside

- **A jump** is a step that no caribou could make: more than about 20 km in an hour, or 135 km in a
  day. As few positions as possible are removed.
- **A collar is lying still** once it has stayed within 100 m for 72 hours and 3 positions. It isn't
  trusted when it moves again.
- **A collar was carried** if, with the jumps removed, it breaks the speed limit from one day's
  position nearest noon UTC to the next. What follows goes under "Jumps removed", until any stop.

After a stop or a ride, nothing counts until the collar's next fitting, even years later. The report
lists each under "Collars lying still" or "Collars carried".

**To restore an animal that was set aside wrongly,** such as a cow that only rested, end her entry in
the register once the rest or supposed ride is over, and begin another at that moment for the same
collar and animal. Give a time, since a bare date leaves out about two days. If she's then further
from her last counted position than a caribou could have gone, the old entry's last positions are
removed as jumps, and never the new one's.

## Places

With `--places`, the command also fetches the board's spots, lines and areas, such as communities,
rivers and calving grounds. Without it, neither file has any.

An animal is at a place on a day if its position nearest noon UTC is within the place's `near_km`. It's
also there if its previous such position was further off and at most 72 hours earlier, and the step
between them comes that close. Edges and steps run straight in latitude and longitude, the short way
round. Distances are along the ground, to within 1%.

"Places reached" has a row for each place and each herd that was there:

| Column | Meaning |
|---|---|
| Animals | How many were there, out of the herd's animals with positions used. |
| First, Last | The earliest and the latest day on which any was there. |
| Half by | The day by which at least half of all those animals had been there. |
| Time there | Each animal's days there as a share of its days with a position, averaged over them all. |

Each herd's table gives the nearest spot to its center, as in "42 km NW of Baker Lake", and its route
map draws and names the places in view. **The public map shows only those that the policy names in
`public_places`,** even on protected ground, and none if it has no squares. Names that match no place
are listed in the report, under "Public map". If none of the spots that a map may show is in view, it
widens to take in the one nearest its middle.

## Limits

- A flight may cost an animal's last days, which are removed as jumps: about four days for 500 km. A
  ride or a flight that the rules miss still counts. A removal in the register settles both.
- The map doesn't wait for a stop to become recognizable. If the policy's delay is short, a collar
  that has just dropped can count as a caribou. So does one that falls silent within the 72 hours.
- An earlier map stays when there's no current policy. It may show ground that has been protected since.
- Each map obeys the policy by itself, but comparing maps can tell more, such as the day on which a
  square reached the minimum of animals, or that another herd was in a square which one herd's map
  lacks. A gap among busy squares can hint at protected ground.
- Time in withheld squares may lighten those that are shown. That can hint that the animals spent
  long somewhere else, but not where. A policy of `"presence"` has no shades.
- Where many places crowd together, their names can overlap. Names use the reader's fonts, so
  syllabics need a font that has them, and the room for each name is a generous estimate.

## What the services send

Each service gets its own bearer token, and answers in JSON. Times follow RFC 3339. One answer
can be up to 16 MiB, so positions have to come in pages.

**The collar service: `GET /positions?from=TIME&to=TIME`.** Any `next` is sent back as `&cursor=`
to get the next page. `from` is the start of the earliest undisputed fitting that reaches into the
season, or 7 days before the season if that's earlier, so a run may fetch years of positions. That
time is all that the service learns from the register. `to` is 7 days after the season, or now if
that's sooner.

    {"positions": [{"collar": "C1", "time": "2026-05-01T12:00:00Z", "lat": 64.05, "lon": -96.1}],
     "next": null}

**The board: `GET /fittings`.** `fitted` and `removed` are times or dates. A collar that's still on
has no `removed`.

    {"fittings": [{"collar": "C1", "animal": "BV-1", "herd": "Beverly",
                   "fitted": "2026-03-20T18:30:00Z", "removed": "2026-11-02"}]}

**The board: `GET /places`,** only with `--places`. Every field is required, and no other is allowed.
A `"spot"` has one point, and a `"line"` two or more. An `"area"` has three or more, closes itself and
includes its inside, by the even-odd rule. `near_km` is from 0 to 200. Names are distinct, aren't
blank, and have no space at either end. An edge's longitudes may differ by at most 180°, so a place
that crosses the 180th meridian has to be given as two.

    {"places": [{"name": "Baker Lake", "kind": "spot", "near_km": 50,
                 "points": [{"lat": 64.32, "lon": -96.02}]}]}

**The board: `GET /sharing-policy`.** Every field but `public_places` is required, and no other is
allowed. Without that one, no place is public. A square's height must divide 90, and its width 180.
`detail` is `"presence"`, or `"intensity"` for three shades.

    {"version": "2027-1", "valid_from": "2027-01-01T00:00:00Z", "valid_until": "2028-01-01T00:00:00Z",
     "delay_days": 14, "min_animals": 3, "detail": "intensity",
     "square_height_degrees": 0.25, "square_width_degrees": 0.5, "public_places": ["Baker Lake"],
     "protected_areas": [{"name": "Calving ground", "south": 64.3, "west": -96.4, "north": 65.4, "east": -93.6}]}

## What's proved, and what's only tested

The rules are those of [NOTES.md](NOTES.md), which also has an open question and the exact rules for
jumps, stops and rides. The proofs run from the services' decoded JSON to the summary, squares and
places that are handed over for drawing, and show that the report is saved to `--report` and the
map to `--map`. That those are different files is only tested, as are the requests, the names of the
JSON's fields, the reading of dates and the drawings themselves. No rule relies on a check at run
time, apart from those that refuse a bad answer from a service.

| Rule | Proved | Only tested |
|---|---|---|
| 1. A position belongs to its wearer | Every entry of the fetched register is read. Each position that an animal has, in the report or for the map, was fetched for its collar, and is from a time when that register had the collar on that animal. No other entry for the collar or the animal is sure to cover any of the same hours. | That no good position is lost, which hours a bare date leaves out, that entries whose bare dates overlap are disputed, and which herd an animal is in. |
| 2. No protected ground | The policy that's used has every protected area that the board sent, to the nearest millionth of a degree. No public square shares even a point with one. | Where a square is drawn. |
| 3. Enough animals | At least the number of distinct animals that the board sent have a position in each public square or on its edge, counting only positions that are old enough. Animals are told apart by their names in the register. | That every square which the policy allows is shown, and that a stray space can't make one name into two. |
| 4. Nothing too new or too fine | The positions that qualify or shade a square are older than the board's delay. Each square is a whole one of the board's grid, and is shaded only if the board allows it. A square's weight takes from a position only its day and whether it's in that square, and its shade compares that with the busiest square that's shown. The squares are in the grid's order. | Where the three shades begin, and the dates in the map's heading. |
| 5. No policy, no map | A map is saved only after the same run has asked the board for its policy, and got one that was in force by the clock. | That the clock is read after the answer arrives, and what happens when a service or the disk fails, or two runs overlap. |
| 6. No jumps or still collars | No track or animal's route has a step that the speed rule rejects, even from one collar to the next. Nothing counts under a fitting from its first stop in the days that were fetched. That goes for a stop that shows once the jumps are removed, and for one in the positions as they were sent, at a place that the animal could have reached. No track has three or more positions in a row that stay within 100 m of the first for 72 hours. | The speed rule and its distances, that as many positions as possible are kept, and the report's counts of what was set aside. |
| 7. Animals count equally | What an animal adds to a herd's figures depends only on the positions that are picked for its days. On the map, each animal's weight is split equally among its days, and then among each day's positions. | That one position is picked for each day, the averaging over a herd and its weeks, and that rounding changes no shade. |
| 8. Nothing after a stop or a ride | The download starts no later than the fitting of any track. Nothing counts under a fitting after the start of a stop, as in rule 6, or of a step between its days' positions that the speed rule rejects once the jumps are removed. | That the requests carry those times and every position in the answers is kept, where the download ends, which position is picked for each day, that nothing before a ride is lost, and the report's lists. |
| 9. The next fitting loses nothing | When an animal's tracks are joined, and the last follows a stop or a ride of the same collar, all of its positions stay in the route. | The rest: fittings that aren't the animal's last, a next fitting on another animal, one that follows another herd's with `--herd`, and that those positions reach the report. |
| 10. The collar service learns one time | The time that's worked out from the register is 7 days before the season, or the start of an undisputed fitting that reaches into it. | Which fittings reach into the season, and that the requests have that time and nothing else from the register. |
| 11. No trace of a private place | Each place that's handed over for the public map is named in the `public_places` that the board sent. If there are any, they're just this run's places with those names, unchanged. | That places are read as they were sent and put in order of name, that public ones are shown, and that the file is byte for byte the same without the private ones. |
| 12. Places change nothing else | The map's squares and shades are just those that were decided on, by a function that's given no places. Rules 1 to 10 hold with or without them, and they're fetched only with `--places`. | That the report's other figures stay the same. |
| 13. Only used positions reach a place | Visits are worked out from the summary's animals, whose positions meet rules 1, 6 and 8. Given the days' positions and what's near a place, a day counts just when the rule under "Places" says. | The distances and an area's inside, which position is picked for each day, and each row's figures. |
| 14. No other herd on a herd's map | With `--herd`, both files are made from a summary that has only that herd's tracks, and only if the register has the herd. Given the register, its animals' routes depend only on what was fetched for the collars and times of that herd's entries. The squares are qualified and shaded from those routes, as in rules 3 and 4. | That none of the herd's entries or allowed squares is left out, the report's other lists and counts, the herd's name in both files, the list of herds, and that nothing changes without `--herd`. |

Two things do reach the map from what it doesn't show. Newer positions help to find the jumps, stops
and rides among older ones, and an animal's days in withheld squares take their part of its weight.
