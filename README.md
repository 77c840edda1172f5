# The Street Compass

The Street Compass is a web page that shows the separate grids from which a town grew. It breaks a
street map into straight segments, and flies them into a compass rose, where a petal's length is the
amount of road that points its way. Petals at right angles give away a grid, and the segments fly
home in their grids' colors.

## Running it

The page is written in Stet, whose pages are experimental. It needs Node 22.15 or later to build,
and has only been tried in Chromium.

    stet run --watch    # Serves it at http://127.0.0.1:8080.
    stet test --scripts # Runs the tests, which need Chromium and Python 3.
    stet prove          # Proves the claims.
    stet release        # Writes the site to site/dist.

## A first map

Press *Paste coordinates*, paste these lines, and press *Show this map*. Each point is in meters
east and north.

    # Two streets at right angles, and a stretch of the first again
    0,0 0,200 300,200
    0,100 0,0
    # Two more on a slant, and a stray lane
    400,0 560,120
    400,0 340,80
    100,0 150,120
    District Mill: 320,-20 580,-20 580,140 320,140

The heading reads "Pasted map · 6 segments · 930 m of road · 100 m repeated", and the legend has:

| Name        | Share | Directions       | Road               |
|-------------|-------|------------------|--------------------|
| Blue grid   | 54%   | 0° and 90°       | 500 m · 3 segments |
| Violet grid | 32%   | 53.1° and 143.1° | 300 m · 2 segments |
| Leftovers   | 14%   | In no grid       | 130 m · 1 segment  |

Drag the sun to 90°, and it shines along 300 m of road. In the list of districts, Mill has 300 m and
The rest has 630 m. Press Mill, and only the violet grid is left.

## Using it

**Get a town.** *New town* generates one, and *Blank map* lets you draw your own, a street or a
patch of blocks at a time. *Paste coordinates* takes text or a file, in meters or degrees. It reads
lines like those above, WKT `LINESTRING`s and GeoJSON. Lines of one point each make a street
together, which ends at a blank line but not at a comment.

**Explore it.** Watch the flight, or drag its slider. Point at a street or a petal to measure it,
and press a grid in the legend to single it out. The tolerance says how far a street may turn from a
grid and still join it. Drag the sun to light the streets that point at it. The gold arcs are where
the real sun rises and sets at the town's latitude, and the page gives rough dates.

**Try to fool it** with *Reverse all* or *Cut all in two*. Each compares the rose before and after.

**Use the keys.** Tab to the map, and a cross stands in for the pointer. The arrows move the map
under it, by small steps with Shift. Enter begins or ends a stroke, or places a corner, and
Shift+Enter ends a stroke at a multiple of 15°. On the rose, the arrows go from petal to petal.
Ctrl+Z undoes a change, and Escape abandons a stroke.

### Repeats

Road that's on the map more than once counts once in every amount of road, and flies once. The
heading says how much went uncounted in the whole town, or "<0.01 m repeated" if it's too little to
print. Repeats stay in the town, so they're saved, downloaded and included in every number of
segments. Pointing at a segment gives its length once, however much of it is repeated.

### Districts

**Outline one** with the District tool, by pressing each corner in turn and then the first again.
Corners snap to street ends and to other districts' corners, and a drag moves the map. Escape,
picking a tool, or any change to the town abandons the outline. A new district is "District 1", or
the lowest number that's free. Drawing, renaming or removing one is a step of Undo.

**Or paste one,** in the same units as the streets. Its name runs to the line's last colon, and its
first corner may be repeated at the end. The text still needs a street, and a bad district refuses
all of it. GeoJSON gives no districts.

**Press a row of the list to study it.** The rose, grids, legend, flight, sunlight, *Next grid* and
measuring then go by that road alone, and other road is dimmed. The heading, the tools, *Reverse
all* and *Cut all in two* still go by the whole town. A newly drawn district is studied at once.
Studying isn't a step of Undo, and each tab studies its own row. The page goes back to *Whole town*
on a reload, when the studied row goes, and when the town is replaced, even by Undo or another tab.

A row's small rose fills its circle, so it shows directions and not amounts. Outlines are dashed on
the map. The view is fitted to the streets, or to the outlines if there are none. While a district
is studied, *Show all* and its key, 0, fit the streets and that outline together.

### Keeping a town

The browser keeps the town's streets, districts and latitude, and *Download* saves them as text that
can be pasted back, whichever units are chosen. Tabs share the one town. When another tab changes
it, this tab takes up the new town, and offers its own in a notice with *Bring it back*.

A town is *handmade* once a stroke of Street, Blocks or Erase has changed it, or a district has been
drawn, renamed or removed. So is a town that was saved before the page kept track, but a download
that's opened again is not. Undo, Redo and *Bring it back* restore a town as it was, handmade or
not. A *drawing* is a handmade town that has any street.

*New town*, *Blank map*, a paste, a file and *Bring it back* ask before they replace a drawing.
Nothing else asks, and text that can't be read is refused without a question.

- **Keep it,** or Escape, changes nothing. Pasted text stays in its box, and an offer stays open.
- **Download** saves the open town, and leaves the question open.
- **Replace it** goes on, and Undo brings the town back.

If another tab changes the town while the question is open, the question is withdrawn and nothing is
replaced. *Bring it back* withdraws an open question too, and asks its own.

A tab can fall behind the others, if it's frozen or its save fails. When it finds another's drawing,
it takes that up, and offers its own town back with any change that it was about to save. An offer
of an unsaved drawing stays until it's taken or dismissed, and later offers appear beside it.

## What's proved, and what's only tested

These rules must always hold. The page keeps points to a micrometer, lengths to a nanometer and
directions to a hundredth of a degree, and the rules are exact in those measures. Rules 3 to 6 hold
for whichever row is studied. The proofs are in site/src/rules, unless another folder is named.

1. **Drawing a street backward, in pieces or in another order never changes the road, rose or
   grids** of the whole town, any district or the rest. This is proved for points on the map
   (invariance.stet, streets.stet, district_rules.stet). It's also proved that *Reverse all* and
   *Cut all in two* keep the rose, and that a cut is at the exact point nearest to the middle, if
   the segment has one (tricks.stet, segment.stet). For strokes without Shift, it's proved that a
   cut that's in line on the Street tool's graph paper is in line on the map (towns/paper.stet), and
   that the blocks along a given line are the same from either end (towns/sketching.stet). The rest
   of turning a stroke or text into points is only tested.
2. **Wherever there's road it's counted once, so a repeat never changes any rose or grid.** A repeat
   may be backward, in pieces or only of a stretch, but a segment loses length only to one that's
   exactly in line with it and overlaps it. The counted and repeated road add up to the lengths of
   all the segments, though the heading rounds each. This is proved (repeats.stet, invariance.stet,
   district_rules.stet, sharing.stet).
3. **Each segment belongs to the nearest grid within the tolerance, or to the leftovers if there's
   none.** Each of those has its own color, and the count and road of just its own segments. This is
   proved (family.stet, survey.stet, picture/inks.stet), and so is that finding the grids ends,
   can't panic and keeps at most six (detection.stet). Finding the right grids is only tested.
4. **A petal has the road of just the segments in its sector of 5°,** in the colors that they have
   on the map, and the petals add up to all the road. This is proved (rose.stet, survey.stet).
5. **The sun lights exactly the segments that point within 2° of it,** and can light any segment
   from either end. This is proved (sunlight.stet). Its dates and gold arcs are only tested.
6. **The flight has every segment once.** A growing petal has the road of just those that have
   landed in it, and never passes its final length. This is proved (picture/flight.stet). When and
   where they land is only tested.
7. **Each bit of road belongs to the smallest district that it's inside or along, or else to The
   rest.** A tie in area goes to the one made or listed first. A segment stays whole, and counts
   once in each row that has any length of it, even as a repeat. The rows' petals add up to the
   whole town's. This is proved, with "inside" decided by counting an outline's crossings
   (sharing.stet, crossing.stet, district_rules.stet). That this count and the areas are right is
   only tested, against a plain model.
8. **Districts never change the whole town's rose or grids.** This is proved (district_rules.stet).
   That pasted streets are placed as if the districts' lines weren't there is only tested.
9. **A change never leaves the page studying a row that's gone,** or a district with another
   outline. This is proved (towns/study.stet). That it stays on a row when it should is only tested.
10. **Only an edit by hand makes a town handmade, and no edit stops it being so.** This is proved
    for edits of streets and districts (towns/town.stet). Which edits are by hand is only tested,
    and so is that it stays handmade through a reload, a download, a new latitude and other tabs.
11. **No tab replaces a drawing, open or saved, except by *Replace it*, Undo or Redo.** A tab that
    takes up another's town offers its own back instead, and never saves over a drawing that it
    hasn't shown. *Keep it* leaves the town, its saved copy and Undo as they were. This is only
    tested, by every way of replacing or changing a town, and by random sessions against a plain
    model. The compiler does check which functions can show or save a town (site/src/app.stet).
12. **A pasted line is read as the one street that its punctuation shows, or is refused.** This is
    only tested, on generated streets in twelve styles, with heights and other columns.

The proofs take a segment's direction and length as they come. That those match trigonometry, to
0.005° and 0.02%, is only tested. The proofs also end before the screen, so the tests read back the
page's figures and pixels, and test/labels.py measures the labels on its canvas. A full map's road
is proved never to be too much to add up (towns/town.stet), but other panics aren't ruled out.

Whenever a town is made or loaded, the page checks its number of segments, that each has two
different ends on the map, and its districts' number, names and outlines. That an outline is refused
just when it meets itself is only tested, against a plain model.

### How grids are found

Finding the grids is a heuristic. A grid needs two arms at right angles, each with 2% of the road
and twice what scattered streets would give it. It also needs a peak of its own: going round the
compass from a stronger grid, either way, the road has to thin out clearly and then rise again.

The road's *thickness* in a direction is the road within 1.75° of it, with the nearest counting
most, and a dip is measured on the mean of a grid's two arms. The road thins out clearly if it dips
to less than half the thickness of the weaker grid and of each of its arms, or else to the level of
the scattered streets. Inside the stronger grid's tolerance, a dip also has to be under half of the
peak before it. Road with no such dip before it is the stronger grid's *shoulder*. It counts toward
no other grid's arms and takes none of the six places, though rule 3 still sorts its segments.

In the tests, 40 generated towns have just their planned grids at ±3°. Streets that spread smoothly
round one pair of directions, up to 2° apart, never make two grids, and nor do towns of 15 by 15
blocks whose corners are up to 6 m out. Two such towns with corners 3 m out are told apart at 8°, in
100 pairs at ±1° to ±7°.

## Limits

### Pasting and opening files

- A map holds 20,000 segments, counting repeats, and is at most 200 km across.
- Of several dropped files, only the first is opened.
- Outside GeoJSON, a point has two numbers and a line has one street. A line is refused if its
  punctuation shows heights or several streets, or divides its points by different marks. A comma
  always separates numbers, so decimals need a point.
- Where punctuation shows nothing, as in `0 0 100 0 100 100`, the numbers are taken in pairs, and
  extra spaces show only heights. So a column of points with four numbers each is read as streets.
- A `LINESTRING` with any number outside its brackets is refused, so remove a spreadsheet's other
  columns. Without brackets they may not show: `17,0 0,100 0,50` is three points.
- Lines added under a download are read in meters, and a comment above it loses its latitude.
- Meters are read to six places, and degrees to seven. A copy that's rounded differently, even by a
  micrometer, is beside its street and counts as more road.
- A cut that's rounded off its street's line bends the street. At the very edge of a petal or of the
  tolerance, that can put a whole piece on the other side. For streets of 100 m whose midpoints are
  given to eight places of a degree, about one cut in 1,000 moves a piece to the next petal.
- Degrees are laid flat about the map's middle latitude, and the tolerance goes by that flat map. At
  latitude 60, a direction is out by up to 0.08° on a map of 20 km, and 0.8° on one of 200 km.
- A very long file name overflows a phone.

### Drawing

- Nothing can be drawn more than 100 km east, west, north or south of the map's origin, and the
  eraser takes only what's in view.
- An end is placed to a sixth of a pixel, unless it snaps to a corner, which it joins exactly.
- With Shift, a stroke's end doesn't snap. So a slanting stroke that's made again with Shift may
  count as more road, and so may some of a level patch that's made again backward with Shift.
- A block's side is rounded, so a patch may just miss one end of its stroke. Two patches that are
  side by side may then count their shared edge twice.
- The map shifts when the heading wraps.

### Making districts

- A town holds 12 districts. Each has 3 to 50 corners, all on the map, and an outline that never
  crosses or touches itself. Anything else is refused with the reason. A corner that's off the map,
  or is the 51st, is refused by itself, and the outline can still be closed.
- A double click on an outline's first corner abandons it.
- A name has 1 to 30 Unicode code points, not counting spaces at its ends. No two are the same, but
  capitals make a name different. A district may be named "Whole town" or "The rest".
- A street is along an outline only if it's exactly in line with a side, as it is between corners
  that snapped to its ends. A crossing is rounded to a nanometer, so a shorter sliver may be lost.
- On a full map of city blocks, an edit takes 0.1 s, up to half of it to find the repeats. Twelve
  districts of 50 corners make that 0.2 to 0.35 s, and don't slow a frame. If all 20,000 streets
  cross twelve overlapping stars, an edit takes 2 s, the page holds about 500 MB, and a frame of The
  rest takes twice as long as one of the whole town.

### Reading the grids and the sun

- Grids go by direction alone, so a stray lane that happens to line up with one joins it.
- Two grids whose spreads run together count as one. If the tolerance is narrower than the gap,
  straight grids are told apart from about 3°, and towns of 15 by 15 blocks of 80 m, with corners
  3 m out, from about 8°. At 7° one such pair in ten runs together, and at 8° about one in a hundred
  does if one town has only 10 by 10.
- A false grid sometimes shows. At ±4°, 4 of 500 generated towns have one. At ±3°, so do 4% of towns
  of 5 by 5 blocks with corners 6 m out, and 90% of towns whose 10 m blocks are rounded to whole
  meters. So can a rough town with a highway that's as long as all its streets.
- Latitude takes only whole degrees. The sun's dates assume a level horizon, and it casts no
  shadows.

### Undoing, reloading and using several tabs

- Undo goes back 100 steps, and another tab's change empties it.
- A reload resets the tolerance and the sun, and loses Undo and any offer of a town.
- A map that has districts but no streets is replaced without asking, and can't be downloaded. Undo
  brings it back.
- A tab whose last save failed keeps its own town if another tab saves one that isn't a drawing. Its
  next change is saved over that one, which the other tab offers back if it's still open.
- A browser has no lock on its storage, so if two tabs save within a few milliseconds, one may miss
  the other's town.

## The code

In site/src, rules/ has the measuring and the proofs, and towns/ generates, reads and sketches maps.
picture/ paints a scene on the canvas, state/ has what changes, and views/ has the controls. Every
change to the town goes through state/safekeeping.stet, which saves it and hears other tabs.

Road takes four shapes on its way to the screen. A `Segment` is what the town holds, and its `Parts`
are the stretch that's repeated and the stretch that's counted. A `Share` is as much of it as a row
has, in `Piece`s that each have one owner. A `Stick` is a share and the grid that it joined.

The page's tests are at the top of site/src, in a file for each activity, and share helpers/. A test
of whose town wins goes in other_tabs.tests. For a single tab, saving.tests has the saves, old and
new, and asking.tests has the question.

The page uses Stet's look, icons, dialog, toasts, shortcuts, uploads, undo, gestures and zoom
buttons. It leaves out extra/zoomable's frame, since the map has no edges and shares its canvas with
the rose. It leaves out extra/data_table, since the legend and the list of districts are a few
toggle buttons in a fixed order. It leaves out the dialog's `confirm`, since that has two answers
and the question needs three.
