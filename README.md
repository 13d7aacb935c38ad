# Caribou Season Summary

A command for an Inuit wildlife board. It fetches collar positions and the board's register of
fittings, sets aside impossible jumps and collars lying still, and writes two files:

- **The board's report** (HTML, readable only by the account that ran the command) has each herd's
  routes and weekly movement, each animal's figures, and what was set aside or withheld.
- **The public map** (SVG) has only the delayed grid squares that the board's sharing policy allows.

## Running it

Try it on an invented herd, with stand-ins for both services:

    stet build
    python3 demo/services.py tmp/main --from 2026-04-01 --to 2026-06-30 \
      --report tmp/report.html --map tmp/map.svg

For real data, set `BOARD_URL`, `BOARD_TOKEN`, `COLLARS_URL` and `COLLARS_TOKEN`, and run `tmp/main`
by itself with the same options. Days are in UTC, and the season includes both dates.

| Exit code | Meaning |
|---|---|
| 0 | Both files were written. |
| 2 | An option or a setting is wrong. Nothing was written. |
| 3 | The register or the positions couldn't be had. Nothing was written. |
| 4 | There's no current sharing policy. Only the report was written, and any earlier map is left as it was. |
| 5 | A file couldn't be saved. |

## What the services send

Each service gets its own bearer token, and answers in JSON. Times follow RFC 3339.

**The collar service: `GET /positions?from=TIME&to=TIME`.** Any `next` is sent back as `&cursor=`
to get the next page.

    {"positions": [{"collar": "C1", "time": "2026-05-01T12:00:00Z", "lat": 64.05, "lon": -96.1}],
     "next": null}

**The board: `GET /fittings`.** `fitted` and `removed` are times or dates. A collar that's still on
has no `removed`.

    {"fittings": [{"collar": "C1", "animal": "BV-1", "herd": "Beverly",
                   "fitted": "2026-03-20T18:30:00Z", "removed": "2026-11-02"}]}

**The board: `GET /sharing-policy`.** Every field is required, and no other is allowed. A square's
height must divide 90, and its width 180. `detail` is `"presence"`, or `"intensity"` for three shades.

    {"version": "2027-1", "valid_from": "2027-01-01T00:00:00Z", "valid_until": "2028-01-01T00:00:00Z",
     "delay_days": 14, "min_animals": 3, "detail": "intensity",
     "square_height_degrees": 0.25, "square_width_degrees": 0.5,
     "protected_areas": [{"name": "Calving ground", "south": 64.3, "west": -96.4, "north": 65.4, "east": -93.6}]}

## What's proved, and what's only tested

The rules are those of [NOTES.md](NOTES.md), which also has the open questions and the limits for
jumps and still collars. The proofs begin once the services' answers have been read, and end at the
squares that are handed over for drawing. Reading the answers, and drawing and saving both files,
are only tested.

| Rule | Proved | Only tested |
|---|---|---|
| 1. A position belongs to its wearer | Each position in a track was sent by its collar while the register had that collar on that animal and no other. Joining tracks gives an animal only its own positions. | That no good position is lost, and the passing of these animals to the report and the map. |
| 2. No protected ground | No public square shares even a point with a protected area. | |
| 3. Enough animals | At least the required number of distinct animals have a position in each public square, counting only positions that are old enough. | That every square which the policy allows is shown. |
| 4. Nothing too new or too fine | The positions that qualify a square are older than the delay. Each square is a whole one of the policy's grid, and is shaded only if the policy allows it. | Which shade a square gets, and that newer positions add no weight to it. |
| 5. No policy, no map | A map is saved only after the same run has got a policy that was in force when it arrived. | What happens when a service or the disk fails, or two runs overlap. |
| 6. No jumps or still collars | Removing jumps invents no position, and leaves no step that the speed rule rejects. | The speed rule and its distances, that as many positions as possible are kept, and finding still collars. |
| 7. Animals count equally | | All of it, in the herds' figures and in the map's shades. |
