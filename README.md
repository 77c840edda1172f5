# The Street Compass

A web page that breaks a street map into sticks and flies them into a compass rose. A petal's length
is the amount of road that points its way. Petals at right angles give away the separate grids that
the town grew from, and the sticks fly home in their grids' colors.

    stet run --watch    # serves it at http://127.0.0.1:8080
    stet test           # needs Chromium, since the page tests read the canvas
    stet test --scripts # also reads the canvas's labels, which needs Python 3
    stet prove
    stet release        # writes the site to site/dist

It's written in Stet, whose pages are experimental. It needs Node 22.15 or later to build, and has
only been tried in Chromium.

## Using it

- **Get a town.** *New town* generates a patchwork one. *Blank map* lets you draw your own, a street
  or a patch of blocks at a time. *Paste coordinates* takes one street to a line, as in
  `0,0 120,40 260,40`, in meters or degrees. It also takes WKT `LINESTRING`s, GeoJSON, or a file.
- **Watch the flight,** or drag its slider. Point at a street or a petal to measure it, and press a
  grid in the legend to single it out. The tolerance says how far a street may turn from a grid and
  still join it.
- **Drag the sun** round the horizon. It lights the streets that point within 2° of it. The gold
  arcs are where the real sun rises and sets at the town's latitude, and the page gives rough dates.
- **Try to fool it,** by reversing every street or cutting each one in two.
- **Or use the keys.** Tab to the map, and a cross stands in for the pointer. The arrows move the
  map under it, by small steps with Shift, and Enter begins and ends a stroke. Shift+Enter ends one
  at a multiple of 15°. Tab to the rose, and the arrows go from petal to petal.

Ctrl+Z undoes a change, and Escape abandons a stroke. The town is kept in the browser, and
*Download* saves its streets, districts and latitude as text that can be pasted back, whichever
units are chosen. Tabs share the one town, and when another tab changes it, a notice offers it back.

Two rules must always hold:

- Drawing backward never changes the rose, with Blocks as with Street, when Shift isn't held.
- A pasted line is read as the one street that its punctuation shows, or is refused.

### Repeats

Road that's on the map more than once counts once in every amount of road: the petals, finding the
grids, the legend, the sunlight, the heading, the rows of the districts and the preview of a paste.
The heading says how much went uncounted in the whole town, as in "3 segments · 500 m of road ·
300 m repeated".

- A repeat is in exactly the same place. It may run the other way, be in other pieces, or share just
  a stretch, since none of those may change the rose. A street that's beside another, however close,
  or that only crosses or meets it, is a street of its own.
- Repeats stay in the town. They're saved and downloaded, take room among the 20,000, and are in
  every number of segments.
- Pointing at a segment gives its full length, once, however much of it is repeated.
- Only the road that's counted flies, so no petal grows past its final length.
- An overlap too short to print reads "<0.01 m repeated".

Two rules must always hold:

- Repeating a street never changes the rose or the grids, of the whole town or of any district.
- The road that's counted and the road that's repeated add up exactly to the lengths of all the
  town's segments.

### Districts

**Outline one** with the District tool: press each corner in turn, and then the first again. With
the keys, Enter places a corner at the cross. Corners snap to street ends and to other districts'
corners, and a drag moves the map. Escape, picking a tool, or any change to the town abandons the
outline. Pasted text can give districts too, one to a line, in the same units as its streets:

    District Old Town: 0,0 300,0 300,200 0,200

- A town holds 12 districts. Each has 3 to 50 corners, all on the map, and an outline that never
  crosses or touches itself. Anything else is refused with the reason. A corner that's off the map,
  or is the 51st, is refused by itself, and the outline can still be closed.
- A new one is "District 1", or the lowest number that's free. A name has 1 to 30 characters, not
  counting spaces at its ends, and no two are the same. Capitals make a name different.
- In text, the name runs to the line's last colon, and the first corner may be repeated at the end.
  A bad district refuses the whole text. The streets are read and placed just as if the districts'
  lines weren't there, so text still needs a street. GeoJSON gives no districts.

**A district has the road** inside its outline or along it. A street that crosses an outline is
shared out at the crossing, and the town's segments stay whole. Road that's in several districts
belongs to the smallest by area, and on a tie to the one made or listed first. Road in none is *The
rest*. A segment counts once in each district that has some length of it.

**Press a row of the list to study it.** The rose, grids, legend, flight, sunlight, *Next grid* and
measuring then go by that road alone, and other road is dimmed. Pointing at a segment measures all
that the row has of it. The heading, the tools and the two buttons that try to fool it still go by
the whole town. A newly drawn district is studied at once. The page goes back to *Whole town* on a
reload, when the studied row goes, and when the town is replaced, even by Undo or another tab.

A row's small rose fills its circle, so it shows the road's directions and not its amount. Outlines
are dashed on the map. The view is fitted to the streets, or to the outlines if there are none.
While a district is studied, *Show all* and its key, 0, fit the streets and that outline together.

Districts are saved with the town, shared by tabs, and in the download. Drawing, renaming or
removing one is a step of Undo. Studying isn't, and each tab studies its own row.

Three rules must always hold:

- Every bit of road is in exactly one district or in the rest, so their petals add up exactly to the
  whole town's.
- Drawing a street backward or in pieces never changes the road, rose or grids of any district, or
  of the rest.
- Districts never change the whole town's rose or grids.

### Handmade towns

A town is *handmade* once a stroke of Street, Blocks or Erase has changed it, or a district has been
drawn, renamed or removed. It stays so through a reload, a download, *Reverse all*, *Cut all in two*
and a change of latitude, and in other tabs. Undo, Redo and *Bring it back* restore a town as it
was, handmade or not. A town that was saved before the page kept track counts as handmade. A
download that's opened again is a file like any other, and isn't handmade until it's drawn on.

*New town*, *Blank map*, a paste, a file and *Bring it back* ask before they replace a handmade town
that has any street. Nothing else asks, and text that can't be read is refused without a question.

- **Keep it,** or Escape, changes nothing. Pasted text is still in its box, and a town that was on
  offer still is.
- **Download** saves the open town, and leaves the question open.
- **Replace it** goes on, and Undo brings the town back.

Two rules must always hold:

- No tab replaces a handmade town that has streets, open or saved, by another town unless the answer
  was *Replace it*, or the step was Undo or Redo. A tab that takes up another's town offers its own
  back instead of asking.
- *Keep it* leaves the town, its saved copy and Undo just as they were.

An answer is about the town that the question named. If that town changes while the question is
open, as another tab can make it, the question is withdrawn and nothing is replaced. Pressing
*Bring it back* withdraws an open question too, and asks its own.

**A tab never saves over a handmade town with streets that it hasn't shown.** It could be behind
because its own save failed, or because it was frozen. It takes that town up and offers its own
back, with any change that it was about to save. If its own was an unsaved drawing, the offer stays
until it's taken or dismissed, and later offers appear beside it.

## The rules

The page keeps points to a whole micrometer, lengths to a nanometer, and directions to a hundredth
of a degree. The rules hold exactly in those measures. *Road* means the road that's counted, without
its repeats.

These are **proved**, in site/src/rules unless another folder is named:

1. **Drawing a street backward or splitting it never changes the rose or the grids.** Nor does
   listing the streets in another order, or adding a corner in line (invariance.stet, streets.stet).
2. **Each segment belongs to one grid or to the leftovers.** Each of those has the count and road of
   its own segments, and together they make up the whole map (survey.stet). No two have the same
   color (picture/inks.stet).
3. **A segment joins a grid only when its direction is within the tolerance.** It joins the nearest
   such grid, and is left over only if there's none (family.stet, survey.stet). Finding the right
   grids is only tested.
4. **A petal has the road of just the segments that point its way,** in sectors of 5°, and the petals
   add up to the whole map (rose.stet). Each color in a petal has the road of just the segments that
   have that color on the map (survey.stet).
5. **The sunlit segments are exactly those within 2° of the sun,** and every segment can be lit from
   either end (sunlight.stet).
6. ***Reverse all* and *Cut all in two* do what they say, and keep the rose.** A cut is as near to the
   middle as it can be while staying exactly on the segment. A segment with no such point is left
   whole (tricks.stet, segment.stet).
7. **The flight has every segment once.** A growing petal has the road of just those that have landed
   in it, and never more than its final length (picture/flight.stet). When and where they land is
   only tested.
8. **An edit by hand that changes the streets or the districts makes a town handmade.** No other edit
   of them does, and none stops it being handmade (towns/town.stet). That strokes count as by hand,
   and the two buttons of rule 6 don't, is only tested.
9. **The districts' petals and the rest's add up exactly to the whole town's,** and districts never
   change the whole town's rose or grids (district_rules.stet).
10. **Reversing, splitting or reordering segments never changes the road, rose or grids of a
    district,** or of the rest (district_rules.stet).
11. **Each bit of road goes to the smallest district that it's in,** and on a tie to the first. A
    segment counts once in each district that has any of it, even if it's a repeat (sharing.stet,
    crossing.stet, district_rules.stet). The proof tells what's in a district by counting crossings
    of its outline. That this finds just the road inside or along it is only tested, and so are the
    districts' areas.
12. **A change to the town never leaves the page studying a row that's gone,** or a district with
    another outline (towns/study.stet). That it stays on a row when it should is only tested.
13. **Wherever there's road it's counted once,** and nothing else is counted. A segment loses none
    of its length unless another is exactly in line with it and overlaps it (repeats.stet).
14. **Repeating a segment never changes the rose or the grids,** of the whole town, any district or
    the rest. The repeat may be backward, in pieces or only of a stretch (invariance.stet,
    district_rules.stet).
15. **The road that's counted and the road that's repeated add up exactly** to the lengths of all
    the segments (sharing.stet). The heading rounds each for itself.
16. **The blocks along a line are exactly the same from either end,** however many there are
    (towns/sketching.stet). That a stroke without Shift lays those, with the same line and the same
    number of blocks from either end, is only tested.

Rules 2 to 5 and 7 hold for whichever row is studied, with its share of each segment.

It's also proved that finding the grids always ends, can't panic and keeps at most six
(detection.stet), and that a full map's road is never too much to add up (towns/town.stet).

The proofs leave these gaps:

- **They begin once the points are on the map.** Turning text or a stroke into points is only tested,
  and so is that a district's line in the text doesn't move the streets.
- **A cut or a repeat has to be exactly on its street's line.** A cut that's a micrometer off bends
  the street, and a copy that's a micrometer off counts as more road. A stroke that's made again
  with Shift can miss by more (see Limits).
- **Only the plainest strokes have a proof of their own.** The Street tool draws on invisible graph
  paper, and a cut that's in line there is in line on the map (towns/paper.stet). Rule 16 covers
  Blocks that are drawn backward, but not in pieces. Neither covers Shift, an end that snaps, or a
  view that moves between strokes.
- **They end before the screen.** That the page uses the current town, row, tolerance and sun, and
  shows the answers rightly, is only tested.
- **They don't rule out a panic,** except in finding the grids.

The compiler checks that only an edit, Undo, Redo or the code that asks before replacing a town can
save one (site/src/app.stet). That it asks at the right times, and heeds the answer, is only tested.

These are **checked at run time**, whenever a town is made or loaded: it has at most 20,000
segments, each has two different ends, and all are on the map. Its districts' number, names and
outlines are checked too. The two buttons also compare the studied row's rose on every press.

These are **only tested**:

- That a segment's measured direction and length match trigonometry, to 0.005° and 0.02%. The
  proofs above take those measures as they come, so they don't say that a length is right.
- The first rule and repeats for pasted text, on generated maps of up to eight winding streets, in
  every format and unit, at places that include a national grid and the 180th meridian
  (towns/redrawing.tests).
- The first rule for streets drawn with the Street tool, backward and in pieces (drawing.tests), and
  that a patch's blocks are exactly square at any zoom (straightness.tests).
- That in one view and without Shift, a stroke of Street or Blocks lays exactly the same streets
  from either end (backward.tests).
- Finding the grids, which is a heuristic. A grid needs two arms at right angles, each with 2% of
  the road and twice what scattered streets would give it, and a peak of its own (below). In 40
  generated towns at ±3°, it finds just the grids that were planned.
- That streets which spread smoothly round one pair of directions never make more than one grid, at
  any tolerance. The tests draw spreads of many shapes, with up to 2° from one street to the next,
  and towns of 15 by 15 blocks whose corners are up to 6 m out (spreads.tests).
- That two such towns with corners 3 m out are told apart at 8°, in 100 pairs at ±1° to ±7°.
- The two rules for handmade towns, by every way of replacing one, with two tabs, and on a full map
  (asking.tests). Random sessions are also compared with a plain model (sessions.tests). Every way of
  changing a town is tried in a tab that's behind another (stale.tests).
- That an outline is refused just when it meets itself, and that each place on a street goes to the
  right district. Both are compared with plain models, on coarse grids where streets often run
  along sides and through corners (rules/outline.tests, rules/sharing.tests).
- That a pasted line is read as the one street that its punctuation shows, or is refused. The tests
  draw streets in twelve styles, with heights on any of their points, several to a line, and with
  other columns beside them (towns/reading.tests).
- The sun's dates and gold arcs, reading and writing coordinates, drawing, saving, and what the page
  shows. The page tests read back its figures and its pixels. test/labels.py reads back the labels
  that the built site paints on the rings, the dial and the scale bar, and measures them against a
  known street. It also checks where the districts' names go.

### A peak of its own

Going round the compass from a stronger grid to a weaker one, either way, the road has to thin out
clearly and then rise again.

- The road's *thickness* in a direction is the road within 1.75° of it, with the nearest counting
  most. A dip is measured on the mean of a grid's two arms.
- It *thins out clearly* if it dips to less than half the thickness of the weaker grid, and of each
  of that grid's arms, or else to the level of the scattered streets. Inside the stronger grid's
  tolerance, a dip also has to be under half of the peak before it.

Road with no such dip before it is the stronger grid's *shoulder*. It counts toward no other grid's
arms, and takes none of the six places. Its segments join a grid if they're within the tolerance of
one, and are otherwise leftovers.

## Limits

- A map holds 20,000 segments, and is at most 200 km across.
- A map that has districts but no streets is replaced without asking, and can't be downloaded. Undo
  brings it back.
- A crossing is rounded to a nanometer along its street, so a shorter sliver may count for nothing.
  A street is along an outline only if it's exactly in line with a side, as it is between corners
  that snapped to its ends. A name's characters are Unicode code points, so an emoji may be several.
- On a full map of city blocks with 12 districts of 50 corners, a frame takes as long as without
  them, and an edit takes 0.2 to 0.35 s in place of 0.1 s. Time and memory grow with the crossings.
  If all 20,000 streets span the map and twelve overlapping stars, an edit takes 2 s, the page holds
  about 500 MB, and a frame of The rest takes twice as long as one of the whole town.
- Finding a full map's repeats takes up to 0.05 s of each edit, and none of a frame.
- A copy that's been rounded differently is beside its street, and isn't a repeat. That can happen
  if two extracts have different numbers of places, or cut a slanting street at different points.
- With Shift, a stroke's end doesn't snap. So a slanting stroke that's made again with Shift may land
  beside the first, and count as more road. So may some of a level patch of blocks that's made again
  backward with Shift.
- A block's side is rounded, so a patch may just miss one end of its stroke. Two patches that are
  side by side may then count their shared edge twice.
- Outside GeoJSON, a point has just two numbers and a line has one street. A line whose punctuation
  shows heights or several streets is refused, and so is one that divides its points by different
  marks. A comma always separates numbers, so decimals need a point. Lines of one point each make a
  street together, which a blank line ends, but not a comment.
- Where punctuation shows nothing, as in `0 0 100 0 100 100`, the numbers are taken in pairs, even if
  some were meant as heights or as another street. Extra spaces in such a line show only heights.
- A `LINESTRING` with any number outside its brackets is refused, so a spreadsheet's other columns
  have to be removed. Beside a street with no brackets they may not show: `17,0 0,100 0,50` is three
  points.
- Meters are read to six places, and degrees to seven. An end that's drawn by hand is placed to a
  sixth of a pixel, unless it snaps to a corner, which it joins exactly. A cut that's been rounded
  off its street's line makes a slightly bent street, and is measured as one. At the very edge of a
  petal or of the tolerance, that can put a whole piece on the other side. Cutting streets of about
  100 m at midpoints that are given to eight places of a degree moves a piece to the next petal
  about once in 1,000.
- Degrees are laid flat about the map's middle latitude, and the tolerance goes by a street's
  direction on that flat map. That suits a town, but skews directions at the far north and south of
  a very large map. At latitude 60, a direction is out by up to 0.08° at the ends of a map of 20 km,
  and 0.8° on one of 200 km, so a street whose true direction is that far outside the tolerance can
  join a grid.
- Grids go by direction alone, so a lane of the old town that happens to line up with one joins it.
- Two real grids whose spreads run together count as one. Straight grids are told apart from about
  3°, and grids of 80 m blocks with corners 3 m out from about 8°, if the tolerance is narrower than
  the gap. That's for two towns of 15 by 15 blocks. At 7° one pair in ten runs together, and at 8°
  about one in a hundred does if one town has only 10 by 10.
- Directions can't always tell one rough grid from two close ones. A very rough town of a few blocks
  can have a clear dip by chance, and so can short blocks rounded to whole meters, whose directions
  are more than 2° apart. A highway that outweighs a rough grid's peak can also make a second grid
  with the streets that cross it. Lanes that line up by chance can make one too.
- So a false grid sometimes shows. At ±4°, 4 of 500 generated towns have one that wasn't planned. At
  ±3°, so do 4% of towns of 5 by 5 blocks with corners 6 m out, and 90% of towns whose 10 m blocks
  are rounded to whole meters. So can a rough town with a highway that's as long as all its streets.
- Undo goes back 100 steps, and doesn't outlast a reload. Nor does the offer of a town that another
  tab has changed.
- A tab whose last save failed keeps its own town if another tab saves one that isn't handmade, or
  has no streets. Its next change is saved over that one, which the other tab offers back if it's
  still open.
- A browser has no lock on its storage, so if two tabs save within a few milliseconds, one may miss
  the other's town.
- Nothing can be drawn more than 100 km east, west, north or south of the map's origin, and the
  eraser takes only what's in view.
- The sun's dates assume a level horizon, and the sun casts no shadows.
- Another tab's change empties this tab's Undo.
- Of several dropped files, only the first is opened.
- Lines that are added under a download are read in meters, and a comment above it loses its
  latitude.
- A column of points with four numbers each is read as streets.
- Latitude takes only whole degrees.
- A district may be named "Whole town" or "The rest".
- A double click on an outline's first corner abandons it.
- A very long file name overflows a phone, and the map shifts when the heading wraps.
- A reload resets the tolerance and the sun.

## The code

In site/src, rules/ has the measuring and the proofs, and towns/ generates, reads and sketches maps.
picture/ paints a scene on the canvas, state/ has what changes, and views/ has the controls.

It uses Stet's look, icons, dialog, toasts, shortcuts, uploads, undo, gestures and zoom buttons. It
leaves out extra/zoomable's frame, since the map has no edges and shares its canvas with the rose.
It leaves out extra/data_table too, since the legend and the list of districts are a few toggle
buttons in a fixed order, and not tables. It leaves out the dialog's ready-made `confirm`, since
that has two answers and the question needs three.
