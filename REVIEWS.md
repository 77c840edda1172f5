# Reviews

## 2027-01-09, at 946d8d7

### Bugs

**1. A Blocks stroke that's made again backward changes the rose.**

- *Input.* In a window of 1280 by 800, press Blank map and Blocks. Drag from the pixel (200, 300) to
  (410, 300), and then from (410, 300) back to (200, 300).
- *Right answer.* "224 segments · 7.5 km of road · 7.5 km repeated", with equal petals at 0° and
  90°. That's what the page gives when the second stroke goes the same way as the first. SPEC.md says
  that drawing a street backward never changes the rose, and README.md that a repeat "may run the
  other way".
- *What it did.* "224 segments · 11.3 km of road · 3.8 km repeated". The map shows one square grid,
  but the petal at 0° has 7.5 km and the one at 90° has 3.8 km.
- *On a slant,* from (250, 350) to (430, 270) and back, 7.1 km became 14.1 km, and the heading said
  nothing of repeats. Of two equal patches, the one that was drawn there and back got 60% of the
  road, which is the ticket's own complaint. Its two copies' corners were under 1 mm apart. The
  ticket does let a street beside another count, but here only the stroke's direction differs.

**2. Points with heights are read as another map, if their commas have spaces after them.**

- *Input.* Paste `0, 0, 5 100, 0, 5 100, 100, 5 0, 100, 5`, in meters.
- *Right answer.* A refusal. README.md says that a line whose punctuation shows heights is refused.
  The same line without spaces after its commas is refused, and the same without heights,
  `0, 0 100, 0 100, 100 0, 100`, is read as 3 segments and 300 m.
- *What it did.* "Found 5 segments, with 566 m of road", with no warning. It opened a map that has a
  grid at 89.9°, and 66% of its road left over.

### For the owner to decide

Each of these was seen, and could hurt a user. README.md names or allows the first seven.

1. **A slanting stroke that's made twice with Shift counts double:** 442 m became 883 m, with nothing
   repeated. This is README.md's open question. Case 5 of the ticket makes no exception for Shift.
2. **A copy that's rounded differently counts double, and nothing shows it.** `0,0 300,100` with
   `0,0 100,33.333333 300,100` gives 632 m, and not 316 m. So does a street that's given to seven
   places of a degree and again to six. Two Blocks patches side by side count their shared edge twice.
3. **A tab whose save once failed saves over another tab's handmade town.** Storage was full for one
   stroke in the first tab. A second tab then saved 112 segments and was closed. The first tab's next
   stroke replaced them for good, with no question or offer.
4. ***Bring it back* replaces a handmade town without asking.** Leave one tab idle, draw a town in a
   second, and close that. The first has a lasting notice, whose button puts the generated town
   back. After a reload the drawing is gone.
5. **Districts with no streets are replaced without asking.** Undo brought them back.
6. **One grid can show as several.** A town of 15 by 15 blocks of 10 m, turned 33° and rounded to
   whole meters, has three grids at ±3°.
7. **Directions are skewed on a very large map.** On one from latitude 59.2 to 60.8, streets that
   really run at 45.7° and 44.3° are both measured as 45°.
8. **The map jumps when a stroke makes the heading wrap,** so the same stroke then lands beside the
   first. In a window 800 wide it dropped 40 pixels after the first stroke on a blank map, and case 5
   gave 1.3 km with nothing repeated. On a phone 360 wide it dropped 19 when "repeated" appeared.
9. **Where streets overlap, pointing measures whichever was listed first.** `0,0 100,0` with
   `0,0 300,0` gives 100 m on the shared stretch, and 300 m with the lines swapped.
10. **A district may be named "Whole town" or "The rest",** and the list then has two such rows.

### What else was tried, and held

All of it was on the built site, in Chromium.

- 150 random towns with repeats and three overlapping districts, some far from the origin. Each
  row's road and segments, and the repeated road, matched a separate model in exact fractions.
- About 40 odd texts: GeoJSON that's nested, doubled or cut short, the map's far corners, the 180th
  meridian, and names that look like the format. Each map that was downloaded came back the same.
- Twelve full maps, most of them repeats or near repeats, opened in under 1.5 s and outlasted a
  reload. Files of 29 MB with too many segments were refused in under 5 s.
- Strokes made twice, Undo with dialogs open, two tabs replacing each other's towns, full storage,
  a change of row during the flight, and Show all on a phone. A saved town that's cut short gives
  way to the first town without a word, but its text is kept in storage.

## 2027-01-09, at 82245f4

This one looked where the review above didn't. The code hasn't changed since, so that review's two
bugs are still open. Text is pasted in meters unless it says otherwise.

### Bugs

**1. A `LINESTRING` with columns of numbers beside it is read as another street.**

- *Input.* Paste `17⇥LINESTRING (0 0, 100 0, 100 100)⇥50`, where ⇥ is a tab. That's a row from a
  spreadsheet, with an id and a speed limit.
- *Right answer.* A refusal, or the street in the brackets: 200 m, in one grid at 0° and 90°.
  README.md says that it takes `LINESTRING`s, and the brackets show which numbers are points.
- *What it did.* "Found 2 segments, with 213 m of road", with no warning. The street ran through
  (17, 0), (0, 100) and (100, 50), none of which was given, and all of it was left over.
- *With both columns after it,* `LINESTRING (0 0, 100 0, 100 100)⇥200⇥2` gained a segment to
  (200, 2), and had 340 m. A row with one such column is refused, and so was a table of streets with
  two points each.

**2. Two streets on one line are joined by invented road, if their points have brackets too.**

- *Input.* Paste `((0, 0), (100, 0)), ((0, 50), (100, 50))`, as Python prints two streets of tuples.
- *Right answer.* A refusal. README.md says that a line whose punctuation shows several streets is
  refused, and `(0 0, 100 0), (0 50, 100 50)` is. On two lines, the same streets are read as
  2 segments and 200 m.
- *What it did.* "Found 3 segments, with 312 m of road", with no warning. The map had a diagonal of
  112 m from (100, 0) to (0, 50).

**3. Heights are read as coordinates if one point of the line has none.**

- *Input.* Paste `0,0 100,0,5 100,100,5`. Unlike the last review's bug 2, it has no spaces after its
  commas.
- *Right answer.* A refusal, since its punctuation shows heights. `0,0,5 100,0,5 100,100,5` gets one.
- *What it did.* "Found 3 segments, with 372 m of road", with no warning, for a street of 200 m. It
  had corners at (5, 100) and (100, 5). `LINESTRING (0 0, 100 0 5, 100 100 5)` gave 372 m too.

**4. The heading doesn't fit a phone if the town's file has a long name.** This one is only looks.

- *Input.* On a phone 360 wide, open a file that holds `0,0 300,0` and is named
  `san_francisco_downtown_street_centerlines_export_2027_01_09.txt`.
- *Right answer.* The page stays 360 wide. The ticket says that the heading fits a phone.
- *What it did.* The name ran off the screen and made the page 434 wide, also after a reload. The
  paste dialog then opened with its right 58 pixels out of sight. A name of 50 characters fit.

### For the owner to decide

1. **A change in another tab empties this tab's Undo.** Draw a town, and press New town and *Replace
   it*, which says "Undo can bring it back, but not after a reload". Press Reverse all in a second
   tab. The drawing is now gone, with no reload, and the notice is about the generated town.
   README.md doesn't give this limit.
2. **Of two files that are dropped together, only the first is opened,** and nothing says so.
3. **Degrees that are pasted under a download are read as meters,** whichever units were chosen. Two
   streets of 556 m and 1.1 km became specks of 1 cm, with no "Are these degrees?".
4. **A download with a comment added above its first line loses its latitude.** 60 became 41 with no
   warning, and the sun's dates go by that.
5. **A latitude with a decimal point is dropped without a word.** Type 51.5, and the box goes back
   to 41.
6. **A double click on an outline's first corner abandons it,** with "an outline needs at least 3
   corners".

### What else was tried, and held

All of it was on the built site, in Chromium.

- The proved rules at their edges: streets at the tolerance and 0.01° past it, on a petal's edge, and
  at the edge of the sun's beam, for all 360 suns. Reversing and four rounds of cutting kept the petals.
- 90 random towns of one to six straight grids, half of them with a highway. Just the planned grids
  were found, at each of five tolerances that was under half the gap between them.
- About 2,800 random steps by mouse, touch and keys, with pinches, deep zooms, resizing, and Undo in
  the middle of a stroke. Nothing panicked, and the heading, the legend and the saved town agreed
  on the number of segments.
- A tab that was frozen, or came back by the Back button, took up another tab's town before its next
  edit. Blocked and full storage both gave a warning.
- 20,000 segments as one line, one column and one wrapped `LINESTRING`, and 5 million km of road,
  each opened in under a second. A full map took 105 edits and 100 Undos, and held about 60 MB.
- Thirteen district names with invisible or control characters outlasted a reload and a download.
  A street drawn again by touch, or in pieces by the keys, was a clean repeat.
