# Reviews

## 2027-01-08, of commit 9979ce3

I ran the built program against stand-in services, and found four bugs. I saw no square that breaks
the policy, and no panic.

Unless a case says otherwise, the season is May 2026, and the policy needs one animal and has shaded
squares of 0.25° by 0.5°. Animal A of Beverly wears collar A from May 1 at 00:00 UTC, and reports
daily at noon UTC, on 96.2°W.

### Bugs, worst first

**1. A wild first position can cost a live animal its whole fitting.**
- Input: A is at 62°N + 0.05° × (day − 1). But on May 1, 3 and 4 the collar sends 45.4°N 75.7°W,
  over 2,000 km away, as one might that falls back on its last place before shipping.
- Right: 28 positions used, 3 jumps and no stop. The May 2 position shows that the collar wasn't lying
  there, and NOTES.md looks for such stops only "at any place that the animal could have reached". The
  program does give this answer if the same wild positions come on May 2, 4 and 5.
- Seen: exit 0, with A lying still since May 1 at 45.4°N 75.7°W. It has 0 positions used, 3 jumps and 28
  "After stopping", and the map has no squares. An hourly collar does the same if every third position
  of its first 72 hours is that one. With the fitting and the three wild positions in May 2025, all of
  May 2026 is still lost.

**2. With `--herd`, an animal's travel while it was in another herd counts for this one.**
- Input: A has three entries for collar A: Beverly until May 11, Ahiak until May 21, and then Beverly
  again, each from 00:00 UTC. It starts at 62°N and goes north by 0.02° a day, but by 0.5° to each of
  the positions of May 11 to 20. Run with `--herd Beverly`.
- Right: 2.2 km a day for the season, which is what both of A's rows under "Animals" say. No week
  should be faster. The ticket and README.md say that such an animal "counts just for its time under"
  this herd's entries.
- Seen: Beverly's "Whole season" is 20.0 km a day, just as without `--herd`, and its "Week of
  2026-05-15" is 46.7.
- Places do it too. Let A go north by 0.2° a day from 62°N, and be in Ahiak only on May 11 and 12. It
  passes a spot at 64°N with `near_km` 5 at noon on May 11, as Ahiak's. Beverly's report should have no
  place reached, but has that one, by 1 of 1 on May 13.

**3. "Last heard" is wrong for a still collar that was then flown away.**
- Input: A goes north by 0.05° a day from 62°N, and lies at 62.45°N from May 10 to 20. The collar then
  reports from 67°N on May 21, 22 and 23.
- Right: "Last heard" is 2026-05-23 12:00, when it last was. The program says so if those three
  positions are at 63°N.
- Seen: "Last heard" is 2026-05-20 12:00, and "Moved since, km" is 0.0. So the row says that the collar
  fell silent where it lay, though it has since reported three times from 500 km away. Someone could go
  out to fetch it.

**4. A failed fix that's sent again is counted again.**
- Input: any track, with `{"collar": "A", "time": "2026-05-10T13:00:00Z", "lat": null, "lon": null}`
  three times, as overlapping pages would give.
- Right: 1 reading without usable coordinates. NOTES.md says that a repeated position counts once, and
  those with coordinates do.
- Seen: 3.

### For the board to decide

These follow the rules as they're written, but could hurt. I saw each one.
- **An old map outlives its policy.** It stays after exit 4, and also after exit 3, when the board may
  have a new policy that protects every square on it. Neither message says that an old map is there.
- **One animal can meet a minimum of three.** `BV-1`, `bv-1` and `BV‑1` with a non-breaking hyphen, on
  three collars in turn, put a square on the map. So do names that differ only in a space inside,
  which look alike in the report.
- **Two maps can give away one animal.** With a minimum of three, a square with two Beverly animals and
  one of Ahiak is on the map of all herds, and not on Beverly's. Maps that end on May 10 and May 11
  show the day on which a square's third animal came.
- **A flight can count as travel.** A collar that's off for four days, flown 500 km and then moved about
  300 m a day, took its herd from 2.2 to 18.1 km a day and put the town on the map. Four days at 124 km
  a day count too. The report flags neither.
- **A flight can cost real days:** 4 for 500 km, and 15 of 20 for 1,900 km.
- **A dropped collar can make the heaviest square.** That happens if it falls silent within 72 hours,
  if the delay is 0 days, or if its positions keep scattering over 400 m. It also happens if its entry
  ends within the 72 hours, even when the next entry shows it lying in the same place.
- **A mistyped entry can go unnoticed.** One in the herd `beverly` is left out of `--herd Beverly` with
  no warning. One with `removal` for `removed` keeps getting positions. One that's removed before it's
  fitted isn't listed to correct, though its positions show as "While not fitted".
- **Only one of two overlapping entries may be listed.** That's so if the other is another herd's, with
  `--herd`, or if it ended before the season. The report then doesn't show what's wrong with it.
- **The open question in NOTES.md.** After a day in Ahiak, two positions from 550 km away cost A's
  earlier entry three good days with `--herd Beverly`, and add a square. Without `--herd`, those two
  are the jumps.

### What else I tried

- 2,000 random studies, with herd changes, stops, flights, places and odd names, on grids from the
  finest to the coarsest, and at the poles and the 180th meridian. Every map was valid XML, and the
  counts added up where no entry was disputed. Shuffling or repeating the input changed no map or herd
  figure. Neither private places nor other herds' positions changed a map.
- Forms of RFC 3339 times, years 0 to 9999, bad coordinates, odd cursors, and answers that were cut
  short, redirected or refused. Policies with repeated fields and extreme values. Odd `--herd` values,
  and a register of 600 herds. Links, devices and missing folders as outputs.
- Size. A register of 10,000 entries took 1 s for a month, and 26 s for 24 years. An area of 200,000
  points took 1 s. 845,000 positions at 15 minutes apart took 24 s when the collars had been shipped
  overseas, and 67 s when a tenth were scattered over the earth. I don't count those as likely.
- I read the maps as text, and didn't see them drawn.

## 2027-01-08, second review, of commit 6eff029

The code is the same as for the review above, so its four bugs stand. I looked elsewhere, and found
three more. Two are in the herds' figures, and one is in the names on the maps. None releases anything
that the policy forbids, and I saw no panic. The cases have the same defaults as above.

### Bugs, worst first

**5. Travel from one week's last position to the next week's first is in neither week.**
- Input: A is at 62°N + 0.01° × (day − 1), and 0.9° further north from May 8 on. So it goes 101 km
  between noon on May 7 and noon on May 8.
- Right: that travel shows in the week of May 1, or of May 8, or partly in each. The weeks make up the
  whole season, and its one animal reported every day, so the season can't be faster than all of them.
- Seen: all five weeks say 1.1 km a day, for travel and for net movement, and "Whole season" says 4.4.
  Three quarters of the season's travel is in no week. An hourly collar gives the same. If the move
  comes a day later, the week of May 8 says 17.8.
- Sparse collars lose more. If A reports every fourth day from May 1, and the move is 2° between May 5
  and May 9, every week says 1.1 and the season says 9.1.

**6. Animals that go east and west give their herd a northward movement that none of them made.**
- Input: A and B both stay on 65°N. A goes from 106°W on May 1 to 94°W on May 31, by 0.4° a day. B goes
  from 94°W to 106°W, so they swap places.
- Right: the herd's net movement is 0.0. The report says, just above, that "animals that go opposite
  ways cancel out". It does give 0.0 for two that swap 62°N and 68°N.
- Seen: "1.8 N" for the season, which would be 54 km, and "0.4 N" for each full week. The animals' own
  rows say "18.8 E" and "18.8 W".

**7. Two areas that both surround a map have their names written on top of each other.**
- Input: A is at 62°N + 0.05° × (day − 1). With `--places`, the only places are two rectangular areas,
  both in `public_places`. "Kivalliq" is 60°N to 67°N by 102°W to 88°W, and "Beverly range" is 58°N to
  68°N by 110°W to 90°W.
- Right: both names can be read. NOTES.md says that a name "goes where it covers no other, if there's
  such room beside its place", and here the whole frame is free. README.md allows overlaps only "where
  many places crowd together".
- Seen: both are centered at `x="470" y="305"`, on the public map and on the report's route map.

### For the board to decide

These follow the rules as they're written, but could hurt. I saw each one.
- **An animal with a day or two can outweigh the rest.** Three go north at 2.2 km a day all May. A
  fourth goes 56 km south from May 1 to 2, and falls silent. The herd's season is then "12.2 S". On
  another map, a fourth animal with one position turned the only light square heavy, and the six heavy
  ones moderate.
- **One wild position after a silence counts.** A collar that was quiet from May 20 sent one from
  1,200 km south on May 31. That took the season from 5.6 to 44.1 km a day, and added a square. The
  report flags nothing.
- **An entry with no positions can move a whole season to another herd.** A has 30 positions in Beverly,
  and then a silent collar in Ahiak from May 31. Without `--herd`, all of May is shown as Ahiak's and
  Beverly has no section, though "Animals" gives Beverly all 30.
- **Five minutes' overlap costs both entries everything.** That happens if a new collar goes on just
  before the old one comes off. The report does list both to correct.
- **A ride that spans two entries is missed.** An hourly collar went 454 km from noon to noon, and its
  entry was renewed at the midnight between. The herd's travel was 25.4 km a day, both of the animal's
  rows said 10.7, and no collar was listed as carried.
- **A page with no `next` is taken for the last.** When the service called that field `next_cursor`,
  10 of 31 positions were used, with exit 0 and no warning.
- **One unreadable reading stops the whole run,** with exit 3, even from a collar that isn't in the
  register. A null `time` does it, and so does a `lat` of `""`.
- **A name can cover a square.** A map with one square at 66°N 100.5°W widened to take in ᐃᖃᓗᐃᑦ. That
  left the square 11 by 13 pixels, with the name of the lake around it, and its halo, right across it.
- **The two files are checked to be different only at the start.** I linked one to the other during
  the download. The map then replaced the report, with exit 0. With no current policy, the report
  landed at the map's path, though still readable only by its owner.

### What else I tried

- 1,000 random studies against a separate model in Python, with 571 stops, 201 rides and 1,596 rows of
  "Places reached". Each animal had one entry. Its counts and travel, those rows, and the number and
  shades of the squares all agreed. I wrote the model after reading the code, so it may share its
  reading of a rule.
- 1,000 random public maps, some at Greenwich and the 180th meridian. Squares lay where the grid's
  labels say, and a public spot was in view when one should be. Names, measured in DejaVu Sans, stayed
  inside the frame. On 11 maps, with two to five names each, some overlapped (see bug 7).
- Slow, dropped and rate-limited calls, errors whose bodies look like good answers, and a policy that
  expires while it's being sent. Base URLs with a path or a query, and another time zone. No token
  showed in a message or a report. Forty runs, eight at a time, saved to the same two files.
- Size. 900,000 positions in pages of 100 took 18 s and 36 MB. Ten collars that reported every minute
  for a month, and were each flown 550 km, took 48 s. I don't count that as likely.
- There was no browser to draw the maps in, so I too judged them from their coordinates alone.
