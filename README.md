# Caribou Season Summary

This command gives an Inuit wildlife board regular news of where its caribou went, while the board
keeps control of sensitive locations. It fetches positions from a collar service, and asks the board's
server which animal wore each collar. It sets aside the positions that aren't caribou movement, and
then writes two files:

- **The board's report** is an HTML page that only the account which ran the command can read. It has
  each herd's routes and weekly movement, each animal's figures, and what was set aside or withheld.
- **The public map** is an SVG picture. It has only the delayed grid squares that the board allows.

A few words come up throughout:

- A **fitting** is one period in which one animal wore one collar. Collars are reused, so the board
  keeps a **register** with an **entry** for each fitting, which also gives the animal's herd.
- The **season** is the range of days that you ask about.
- The board's **sharing policy** says how old positions must be before the public sees them, how large
  the squares are, how many animals each needs, and which ground is protected.
- A **jump** is a step that's too fast for a caribou, often to a **wild position**, where the collar
  never was. A **stop** is a collar lying still, and a **ride** is one being carried.
- An animal's positions in the season are **used** unless they're set aside for one of those three.

## Running it

You can try it on an invented herd. Run these commands in the project's folder. The second starts
stand-ins for both services, and runs the program against them.

    stet build
    python3 demo/services.py tmp/main --from 2026-04-01 --to 2026-06-30 \
      --report tmp/report.html --map tmp/map.svg --places

The second command prints:

    Wrote the board's report.
    Wrote the public map, with 82 squares.

Open tmp/report.html and tmp/map.svg in a browser. The herd's table in the report ends with this row:

| Period | Animals | Center | Travel, km a day | Net movement, km a day | Nearest spot |
|---|---|---|---|---|---|
| Whole season | 25 | 63.05°N 99.25°W | 7.4 | 6.0 NE | 38 km W of Old Crossing |

For real data, set the environment variables `BOARD_URL`, `BOARD_TOKEN`, `COLLARS_URL` and
`COLLARS_TOKEN`, and run `tmp/main` by itself with the same options. Days are in UTC, and the season
includes both dates. You can leave out [`--places`](#places), or add [`--herd NAME`](#one-herd-at-a-time).

| Exit code | Meaning |
|---|---|
| 0 | Both files were written. |
| 2 | An option or a setting is wrong, or the register has no such herd. Nothing was written. |
| 3 | The register, a page of positions or the places couldn't be had, or broke a rule. Nothing was written. |
| 4 | There's no current sharing policy. Only the report was written, and any earlier map is left as it was. |
| 5 | A file couldn't be saved. |

## Travel

Each animal's figures come from its position nearest noon UTC on each day, and a herd's are their
average. Travel follows those positions, and net movement is the straight line from first to last.
Both are paces, in kilometres a day, and a pace needs 24 hours of steps between those positions.

If an animal has a used position in the week before, its week's travel and net movement start from the
last daily position of that earlier week. A week that still spans under 24 hours takes in the days on
either side. Otherwise, a step across a whole silent week counts only for the season. A week's center
and its count of animals go by its own positions.

## One herd at a time

With `--herd NAME`, such as `--herd Beverly`, both files cover only the register's entries whose herd
is exactly NAME. The report's title and the line under the map's heading name it. A square then needs
the policy's minimum of that herd's animals, and is shaded against that herd's busiest. An animal that
changed herds counts just for its time under this one's entries. The option works with `--places`.

If an animal leaves the herd and comes back, the step that spans its time under another herd's entry
adds no distance and no time to any figure. It reaches no place, and is a gap in the line on the route
map. Net movement adds up the straight lines of the remaining stretches, with their directions, over
those stretches' time. A pace needs 24 hours of that time.

"Positions given to no animal", the count of unusable readings and the requests for positions are the
same as without the option. An entry that overlaps another herd's, for one collar or one animal, still
gets no positions. The report lists only this herd's entry to correct, so run without `--herd` to see
both.

If no entry has that herd, the command lists the register's herds and exits with 2. A herd whose
entries are all outside the season just has no animals and no squares.

## What's set aside

- **A jump** is a step that no caribou could make: more than about 20 km in an hour, or 135 km in a
  day. As few positions as possible are removed.
- **A collar is lying still** once it has stayed within 100 m for 72 hours and 3 positions. It isn't
  trusted when it moves again. A stop that begins before the fitting's first position that isn't a jump
  counts only if it also reaches its 72 hours and 3 positions before that one.
- **A collar was carried** if, with the jumps removed, it breaks the speed limit from one day's
  position nearest noon UTC to the next. What follows goes under "Jumps removed", until any stop.

After a stop or a ride, nothing counts until the collar's next fitting, even years later. The report
lists each under "Collars lying still" or "Collars carried". A still collar's "Last heard" and "Moved
since, km" go by the last position with usable coordinates that was fetched under that fitting, even
one that was removed as a jump.

"Register entries to correct" lists the entries that overlap for one collar or one animal, if they
reach into the season. Whatever the season, it also lists each that was removed before it was fitted.
Dates and times are compared as for overlaps, so equal ones aren't backward. None of these entries gets
any positions, and with `--herd` only that herd's are listed.

**To restore an animal that was set aside wrongly,** such as a cow that only rested, end her entry in
the register once the rest or supposed ride is over, and begin another at that moment for the same
collar and animal. Give a time, since a bare date leaves out about two days. If she's then further
from her last counted position than a caribou could have gone, the old entry's last positions are
removed as jumps, and never the new one's.

## Places

With `--places`, the command also fetches the board's spots, lines and areas, such as communities,
rivers and calving grounds. Without it, neither file has any.

An animal is at a place on a day if its position nearest noon UTC is within the place's `near_km`. It's
also there if its previous such position was further off and at most 72 hours earlier, and the step
between them comes that close. Edges and steps run straight in latitude and longitude, the short way
round. Distances are along the ground, to within 1%.

"Places reached" has a row for each place and each herd that was there:

| Column | Meaning |
|---|---|
| Animals | How many were there, out of the herd's animals with positions used. |
| First, Last | The earliest and the latest day on which any was there. |
| Half by | The day by which at least half of all those animals had been there. |
| Time there | Each animal's days there as a share of its days with a position, averaged over them all. |

Each herd's table gives the nearest spot to its center, as in "42 km NW of Baker Lake", and its route
map draws and names the places in view. **The public map shows only those that the policy names in
`public_places`,** even on protected ground, and none if it has no squares. Names that match no place
are listed in the report, under "Public map". If none of the spots that a map may show is in view, it
widens to take in the one nearest its middle. On both maps, the name of an area that surrounds the
whole frame goes where it covers no other, if the frame has room.

## Limits

- A flight may cost an animal's last days, which are removed as jumps: about four days for 500 km. A
  ride or a flight that the rules miss still counts. A removal in the register settles both.
- A ride that spans two entries is missed.
- A wild position that repeats for a fitting's first 72 hours still passes for a stop.
- A wild position at the very moment of a fitting's first good one can begin a stop, if it keeps
  coming back for 72 hours.
- A wild last position shows under "Moved since, km".
- After a long silence, a wild position can pass for travel.
- A page of positions with no `next` is the last.
- One unreadable reading stops the whole run.
- A failed fix, which is a reading with no usable coordinates, is counted again if it's sent again.
- Net movement takes its direction at the start, so long trips east and west leave a little that's
  northward.
- An animal with a day or two counts as much as one with the whole season.
- Without `--herd`, an animal is in the herd of its latest entry in the season, even if that entry has
  no positions.
- The map doesn't wait for a stop to become recognizable. If the policy's delay is short, a collar
  that has just dropped can count as a caribou. So does one that falls silent within the 72 hours.
- An earlier map stays when there's no current policy. It may show ground that has been protected since.
- Each map obeys the policy by itself, but comparing maps can tell more, such as the day on which a
  square reached the minimum of animals, or that another herd was in a square which one herd's map
  lacks. A gap among busy squares can hint at protected ground.
- Time in withheld squares may lighten those that are shown. That can hint that the animals spent
  long somewhere else, but not where. A policy of `"presence"` has no shades.
- Where many places crowd together, their names can overlap. Names use the reader's fonts, so
  syllabics need a font that has them, and the room for each name is a generous estimate.

## What's proved, and what's only tested

Stet's compiler checks a proof for every possible input, while a test tries only some. The proofs here
follow the data from the services' answers, once those are decoded, until it's handed over for drawing.
They mostly say what can't get through. The numbers below are those of the rules in [NOTES.md](NOTES.md).

### The public map

**No square has protected ground (2).** It's proved that no public square shares even a point with a
protected area that the board sent, to the nearest millionth of a degree.

**Each square has enough animals (3).** It's proved that at least the board's minimum were inside it or
on its edge, counting only positions that are old enough. Animals are told apart by their exact names,
so one that's spelled two ways counts as two. Refusing a name with a space at either end is only tested.

**Nothing is too new or too fine (4).** It's proved that only positions older than the board's delay
count toward a square or its shade. Each square is a whole one of the board's grid, and is shaded only
if the board allows it. Squares are listed in the grid's order, and not in the order of travel.

It's also proved that a shade depends only on that square's use and on that of the busiest one shown,
and never on where in the square an animal was. Where each shade begins, and that busier squares are
darker, are only tested.

Two things do reach the map from what it doesn't show. Newer positions help to find the jumps, stops
and rides among older ones, and an animal's days in withheld squares take their part of its weight.

**Without a policy, there's no map (5).** It's proved that a map is saved only after the same run has
asked the board for its policy, and got one that was in force by the clock. It's only tested that the
clock is read after the answer arrives. So is what happens when a service or the disk fails, or two
runs overlap.

**A private place leaves no trace (11).** It's proved that each place that's handed over for the map
was fetched in this run, and is named in the board's `public_places`. It's only tested that the file is
byte for byte the same without the private ones.

### Which positions are used

**A position belongs to the collar's wearer (1).** It's proved that each of an animal's positions came
from a collar that the register had on that animal at the time. That fitting overlaps no other in the
whole register, for the collar or for the animal. Overlaps in the hours that a bare date leaves out are
only tested, and so is which herd an animal is in.

**Jumps and still collars aren't movement (6).** It's proved that no step between an animal's used
positions breaks the speed limit, even from one collar to the next. Nor do three or more used positions
in a row, under one fitting, stay within 100 m of the first for 72 hours.

**Nothing counts after a stop or a ride (8).** It's proved that the download is set to start no later
than any fitting that's used. Nothing then counts under a fitting after the start of a stop or a ride
that shows once the jumps are removed.

The same is proved for a stop in the positions as they were sent, if its place was judged to be within
the animal's reach. One that begins before the first position that isn't a jump has to be complete by
then instead. The search finds no other kind of stop, and no position that's kept under a still collar's
fitting is later than its "Last heard". Judging that reach is only tested, and so is where the download
ends.

**The next fitting loses nothing (9).** Just one step of this is proved. If an animal's last fitting in
the season is found to follow a stop or a ride, joining it to the earlier ones removes none of its
positions. Finding that it follows one is only tested. So are all other fittings, and that the positions
then reach the report and the map.

**The collar service learns one time (10).** It's proved that the download is set to start 7 days before
the season, or at the start of an undisputed fitting that reaches into it. Which fittings reach into the
season is only tested, as is that the requests have nothing else from the register.

### Figures, places and herds

**Animals count equally (7).** It's proved that what an animal adds to a herd's figures depends only on
the positions picked for its days, and with `--herd` on when it came back from another. On the map, each
animal has the same weight, which is split equally among its days, and then among each day's positions.
The averaging over a herd and its weeks is only tested, as is that rounding changes no shade.

**Every step counts in some week, unless it spans a silent one (15).** This is only tested, on generated
routes.

**Places change nothing else (12).** It's proved that the map's squares and shades are decided without
looking at the places, and that places are fetched only with `--places`. All the other proofs hold with
or without it. It's only tested that the report's other figures stay the same.

**Only used positions reach a place (13).** It's proved that "Places reached" is worked out from the
used positions, and that the check of one animal on one day follows the rule under "Places". Checking
every day, and adding the days up into a row, are only tested.

**A herd's map has no other herd (14).** With `--herd`, it's proved that only that herd's fittings give
animals their positions, and that the squares and shades come from those. For a given register, which
positions are used depends only on what was sent under the herd's own fittings. A herd that the register
doesn't have gets no files. It's only tested that no herd is left out without `--herd`.

**Travel in another herd doesn't count (16).** All that's proved is that no position from another herd's
entry is used. Leaving the step across such an entry out of paces, places and the route map is only
tested, on generated changes of herd.

### What's only tested, for every rule

- **Losing nothing is only tested.** The proofs don't show that every position in the answers is kept,
  though a lost one could hide a stop or a ride. Nor do they show that no good position is set aside,
  or that every allowed square and public place is shown.
- **Asking and reading are only tested.** That covers the requests, the names of the JSON's fields, the
  places as they were sent, dates, which hours a bare date leaves out, and that the season is the one
  you asked for.
- **Measuring is only tested.** That covers distances, the speed limit, an area's inside, and picking
  one position for each day.
- **Writing is mostly only tested.** That covers the report's figures and lists, both files' headings
  and drawings, and that the two are different files. It is proved that the report is saved to
  `--report`, and the map to `--map`.

## What the services send

Each service gets its own bearer token, and answers in JSON. Times follow RFC 3339. One answer
can be up to 16 MiB, so positions have to come in pages.

**The collar service: `GET /positions?from=TIME&to=TIME`.** Any `next` is sent back as `&cursor=`
to get the next page. `from` is the start of the earliest undisputed fitting that reaches into the
season, or 7 days before the season if that's earlier, so a run may fetch years of positions. That
time is all that the service learns from the register. `to` is 7 days after the season, or now if
that's sooner.

    {"positions": [{"collar": "C1", "time": "2026-05-01T12:00:00Z", "lat": 64.05, "lon": -96.1}],
     "next": null}

**The board: `GET /fittings`.** `fitted` and `removed` are times or dates. A collar that's still on
has no `removed`, or a null one. An entry with any field but these five makes the register unusable:
the command names the field, writes nothing and exits with 3.

    {"fittings": [{"collar": "C1", "animal": "BV-1", "herd": "Beverly",
                   "fitted": "2026-03-20T18:30:00Z", "removed": "2026-11-02"}]}

**The board: `GET /places`,** only with `--places`. Every field is required, and no other is allowed.
A `"spot"` has one point, and a `"line"` two or more. An `"area"` has three or more, closes itself and
includes its inside, by the even-odd rule. `near_km` is from 0 to 200. Names are distinct, aren't
blank, and have no space at either end. An edge's longitudes may differ by at most 180°, so a place
that crosses the 180th meridian has to be given as two.

    {"places": [{"name": "Baker Lake", "kind": "spot", "near_km": 50,
                 "points": [{"lat": 64.32, "lon": -96.02}]}]}

**The board: `GET /sharing-policy`.** Every field but `public_places` is required, and no other is
allowed. Without that one, no place is public. A square's height must divide 90, and its width 180.
`detail` is `"presence"`, or `"intensity"` for three shades.

    {"version": "2027-1", "valid_from": "2027-01-01T00:00:00Z", "valid_until": "2028-01-01T00:00:00Z",
     "delay_days": 14, "min_animals": 3, "detail": "intensity",
     "square_height_degrees": 0.25, "square_width_degrees": 0.5, "public_places": ["Baker Lake"],
     "protected_areas": [{"name": "Calving ground", "south": 64.3, "west": -96.4, "north": 65.4, "east": -93.6}]}

## Working on the code

`stet prove` checks the proofs, and `stet test --scripts` runs all the tests. [NOTES.md](NOTES.md) has
the rules that must always hold, and the finer ones that this page leaves out.

A run begins in src/main.stet, and goes through these modules in src/:

1. `board` and `collars` fetch from the two services.
2. `summary` puts the season together. It has `entries` choose the fittings, `tracks` clean what was
   sent under each, and `animals` join each animal's tracks. `other_herds` has the two rules for an
   animal's time in another herd.
3. `sharing` decides what the public may see, and `public_map` draws it.
4. `report` writes the board's page, with figures from `movement`, `pace` and `visits`.

A module's tests are beside it. The tests of whole runs are in src/main.tests and, by subject, in
src/end_to_end/. In that folder, fake_services.tests plays both services, studies.tests has the data
that several subjects share, and command.tests runs the program. Any test can build values with
src/samples.tests, and read a report or a map with src/read_back.tests.
