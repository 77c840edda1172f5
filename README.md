# The Street Compass

A web page that breaks a street map into sticks and flies them into a compass rose. A petal's length
is the amount of road that points its way. Petals at right angles give away the separate grids that
the town grew from, and the sticks fly home in their grids' colors.

    stet run --watch    # serves it at http://127.0.0.1:8080
    stet test           # needs Chromium, since the page tests read the canvas
    stet prove
    stet release        # writes the site to site/dist

It's written in Stet, whose pages are experimental. It needs Node 22.15 or later to build, and has
only been tried in Chromium.

## Using it

- **Get a town.** *New town* generates a patchwork one. *Blank map* lets you draw your own, a street
  or a patch of blocks at a time. *Paste coordinates* takes one street to a line, as in
  `0,0 120,40 260,40`, in meters or degrees. It also takes WKT `LINESTRING`s, GeoJSON, or a file.
- **Watch the flight,** or drag its slider. Point at a street or a petal to measure it, and press a
  grid in the legend to single it out. The tolerance says how far a street may turn from a grid and
  still join it.
- **Drag the sun** round the horizon. It lights the streets that point within 2° of it. The gold
  arcs are where the real sun rises and sets at the town's latitude, and the page gives rough dates.
- **Try to fool it,** by reversing every street or cutting each one in two.

Ctrl+Z undoes a change, and Escape abandons a stroke. The town is kept in the browser, and
*Download* saves its streets as text that can be pasted back.

## The rules

Points lie on a lattice of whole micrometers, and a segment is measured as a whole number of equal
strides along its line. That's why the first rule holds exactly, and not just to a rounding error.
A direction is measured to a hundredth of a degree, and the rules go by that measure.

These are **proved**, in site/src/rules:

1. **Drawing a street backward or splitting it never changes the rose.** Reversing any segment,
   splitting it at any lattice point along it, or reordering the segments gives the very same petals
   and the very same grids (invariance.stet). So do the two buttons that try to fool it
   (tricks.stet).
2. **Each segment belongs to one grid or to the leftovers.** Each family's count and road are those
   of its own segments, and together they make up the whole map's (survey.stet).
3. **A segment joins a grid only when its direction is within the tolerance.** It joins the nearest
   such grid, and is left over only if there's none (family.stet, survey.stet).
4. **A petal has the road of just the segments that point its way,** in sectors of 5° (rose.stet).
5. **A direction counts as sunlit exactly when it's within 2° of the sun** (sunlight.stet).

The proofs are about calls that return. They don't rule out a panic.

These are **only tested**:

- That a segment's measured direction and length match trigonometry, to 0.005° and 0.02%.
- Finding the grids, which is a heuristic. A grid needs two arms at right angles, each with 2% of
  the road and twice what scattered streets would give it, and a peak of its own (below). At most
  six are kept. In 40 generated towns, it finds just the grids that were planned.
- That streets which spread smoothly round one pair of directions never make more than one grid, at
  any tolerance. The tests draw spreads of many shapes, with up to 2° from one street to the next,
  and towns of 15 by 15 blocks whose corners are up to 6 m out (spreads.tests).
- The shares of a petal that each grid colors, the sun's dates, reading and writing coordinates,
  drawing, saving, and what the page shows. The page tests read back its figures and its pixels. The
  labels of the scale bar and the rings have only been looked at.

### A peak of its own

Going round the compass from a stronger grid to a weaker one, either way, the road has to thin out
clearly and then rise again.

- The road's *thickness* in a direction is the road within 1.75° of it, with the nearest counting
  most. A dip is measured on the mean of a grid's two arms.
- It *thins out clearly* if it dips to less than half the thickness of the weaker grid, and of each
  of that grid's arms, or else to the level of the scattered streets. Inside the stronger grid's
  tolerance, a dip also has to be under half of the peak before it.

Road with no such dip before it is the stronger grid's *shoulder*. It counts toward no other grid's
arms, and takes none of the six places. Its segments join a grid if they're within the tolerance of
one, and are otherwise leftovers.

## Limits

- A map holds 20,000 segments, and is at most 200 km across.
- Meters are read to six places, and degrees to seven. A cut that's been rounded off its street's
  line makes a slightly bent street, and is measured as one.
- Degrees are laid flat about the map's middle latitude. That suits a town, but skews directions at
  the far north and south of a very large map.
- Grids go by direction alone, so a lane of the old town that happens to line up with one joins it.
- Two real grids whose spreads run together count as one. Straight grids are told apart from about
  3°, and grids of 80 m blocks with corners 3 m out from about 8°.
- Directions can't always tell one rough grid from two close ones. A very rough town of a few blocks
  can have a clear dip by chance, and so can short blocks rounded to whole meters, whose directions
  are more than 2° apart. A highway that outweighs a rough grid's peak can also make a second grid
  with the streets that cross it.
- The sun's dates assume a level horizon, and the sun casts no shadows.

## The code

In site/src, rules/ has the measuring and the proofs, and towns/ generates, reads and sketches maps.
picture/ paints a scene on the canvas, state/ has what changes, and views/ has the controls.

It uses Stet's look, icons, dialog, toasts, shortcuts, uploads, undo, gestures and zoom buttons. It
leaves out extra/zoomable's frame, since the map has no edges and shares its canvas with the rose.
It leaves out extra/data_table too, since the legend is a few toggle buttons and not a table.
