# Reviews

Both bugs below are mended, and the owner has answered every question. README.md has today's rules,
and gives what was left as it is under Limits.

## 2027-01-09, at cf69b9c

A rectangle is its East and South, then width × depth. The site is the ticket's: West at 0, 0,
100 × 100 and East at 100, 0, 100 × 100, with a blank site's rules and levels.

### What was tried

All of it was in the built page in Chromium, with real mouse, key and touch events.

- The ticket's cases 2, 3, 5 and 7 and the paving of case 4, which give its figures, and about 30
  other plans where rules meet: scraps of ditch, dams, culverts, fills, strips and growing a pond.
- 600 random plans with slanting, self-crossing and nearly touching outlines, holes and ticks. Their
  roofs, paving, filled water and new water were within 0.12 m² of a separate scan-line count. 150 of
  them came back the same from an export, and 150 kept their verdict when mirrored.
- Undo and Redo of a tick, leaving a field half typed, odd numbers, keys under a dialog, two tabs, a
  damaged save, printing from the map, and a sheet of 1,200 shapes.
- Imports of 8,000 to 9,600 corners. The slowest step took 5.5 s.
- Replacing large plans again and again, and getting them back, which found the one bug.

### Bug: once old plans fill the browser's storage, the newest work is what's lost

**Input.** Make a survey with an area at 0, 0, 1000 × 1200, an existing ditch at 0, 10, 990 × 4, and
2,000 existing buildings of 10 × 10, in rows of 50. That's 8,008 corners, so it's within the limit. In
a fresh browser, import it as a New plan ten times, as permit1.geojson to permit10.geojson. Place a
Building in permit10. Choose New, then "Blank site, same rules". Reload, and open the New menu.

**Right answer.** The menu offers "Back to “permit10”", with its building. README.md says that it has
the last ten plans that were replaced. If ten don't fit, the one to lose isn't the one just worked on.

**What it did.** The menu has permit9 down to permit1, and permit10 is gone for good. The page said
"Opened “New plan”. Undo brings back the plan you had", and "Your changes couldn't be saved on this
device". That notice comes after the plan is overwritten, and doesn't say which plan is at risk. The
blank site *was* saved. It doesn't clear up, either: importing permit11, 12 and 13 in turn lost
permit10, 11 and 12, and kept the nine oldest.

The old plans also crowd out the open one. After the ten imports, the 23rd building placed in permit10
couldn't be saved, with the same notice, and was gone after a reload. So was a survey of 2,400
buildings that was added to the blank site. The page has no way to remove an old plan. Each of these
plans takes 0.52 MB of about 5.2 MB. The sample survey takes 0.17 MB, so eleven of those would fit.

### For the owner to decide

Each of these was seen, and follows README.md as it stands.

1. **Two levels can be joined through an existing culvert and a puddle** (marked † in README.md). Take
   existing ditches at 0, 10, 95 × 4, at 102, 10, 3 × 4 and at 120, 10, 80 × 4, and an existing culvert
   from (94, 12) to (103, 12). A New ditch at 105, 10, 15 × 4 lets West drain into East, and the plan
   passes with no finding. So does a Culvert from (104, 12) to (125, 12). It also passes if a scrap is
   dammed right on the boundary, and an existing culvert leads through that dam.
2. **A new culvert can join two areas' ditches just outside the areas.** With existing ditches at
   50, -10, 4 × 40 and 150, -10, 4 × 40, a Culvert from (52, -5) to (152, -5) passes with no finding.
   New water there would fail.
3. **A boundary that's 30 cm off lends a ditch to the wrong area.** An existing ditch at 96, 0,
   4.3 × 100 has 30 m² in East, which makes it East's own water. A Pond at 115, 40, 20 × 20 with a
   Culvert from (120, 45) to (100.1, 45) earns 436.0 m² in East, though it drains to West's ditch. The
   plan passes, with advice.
4. **Very narrow ditches earn mostly bank.** With the existing ditch at 0, 10, 95 × 4, three New ditches
   of 0.1 × 80, at 80, 14, at 85, 14 and at 90, 14, are 24.0 m² of water and earn 240.1 m². That pays
   for a Building of 40 × 30. Should new water have a least width?
5. **An applicant's drawing can arrive ticked** (marked †), which halves what it owes. The import's
   dialog counts a green roof as a plain Building. And `"green_roof": 1` is charged as plain, unremarked.
6. **Grow can trade a shortfall for another problem, or refuse where there's room.** With that ditch, a
   Building at 10, 24, 50 × 40, a Pond at 70, 22, 10 × 10 and a Culvert from (75, 25) to (75, 12), Grow
   takes the pond into the ditch's strip, and the building then fails in the pond's. It says "There's no
   room" for an L-shaped pond in open grass that would grow off its culvert, and for a pond that's dug
   in paving.

## 2027-01-09, second review, at 7f5cebd

Rectangles and the site are as above. "The ditch" is an existing ditch at 0, 10, 95 × 4. The program
hasn't changed since the first review, so its bug and its questions still stand.

### What was tried

It was in the built page in Chromium, apart from the last item.

- 4,200 random clicks, drags, keys and typed numbers, in 70 runs. Nothing panicked. After each run, Undo
  led back to the start, and Download, Open and a reload kept the figures.
- A plan, a replaced plan and a plan file saved by a build from before the ticket, which open with
  the same figures. The figures of case 1. Coming back to the page with the browser's Back button.
- Files that are cut short, in UTF-16, or have a byte order mark, null features, odd names or huge
  numbers. Files of 15 MB, far over the limits, are refused with the reason within 2 s.
- Plans of 8,000 to 9,700 corners: 2,400 slanting houses, a pond of 4,000 corners, winding ditches, and
  100 areas. The slowest edit took 5 s, and the slowest Grow 11 s. A 4 km roof at 1000% adds up.
- Sheets printed to PDF: of 75 pages, with long names, and from a phone's width in dark mode. Nothing
  was cut off on the pages that were looked at.
- Typing an area's corners, which found the one bug.
- `stet test --js`, whose 232 tests pass. It leaves out the page tests.

### Bug: typing one area's corner can reshape an area that it didn't touch

**Input.** Take West at 0, 0, 100 × 100 and East at **120**, 0, 80 × 100, so that they're 20 m apart.
Add the ditch, a Building at 20, 40, 20 × 30, a Pond at 70, 40, 10 × 10 and a Culvert from (75, 45) to
(75, 12). The plan passes, and West has 28.0 m² to spare. Under Existing site, select East, and move its
corner 1 from (120, 0) to (100, 50): enter 100 in "Its east (m)", and then 50 in "Its south (m)".

**Right answer.** Only East changes, and the plan still passes. The areas shared no corner, and West has
none at (100, 50). That's what happens if the same two numbers are entered in the other order. README.md
gives typing the corners as the way to draw without a mouse.

**What it did.** West's corner at (100, 0) moved to (100, 50) too. West lost 2,500 m², with most of its
ditch, and the plan failed: West is 90.0 m² short, the pond isn't connected, and the culvert leaves its
area. The map shows West's new outline, but nothing says that a second area was changed. Typing East's
corner back would take West's along again, so it has to be caught while Undo still reaches it.

### For the owner to decide

Each of these was seen, and follows README.md as it stands.

1. **The board's ratios can be replaced without a word, and the next permit inherits them.** Set Roofs
   to 20%, look at New, "The example", and then import a site with a Building of 20 × 30 as a New plan.
   It owes 90.0 m², and not 120.0. Open a plan file whose roof ratio is 0, and both that plan and the
   next import read "The plan meets the board's rules". Only the ratios as shown give it away.
2. **A survey that's 1 cm off can hide a dam.** Take existing ditches at 0, 10, 48 × 4 and 54, 10, 41 × 4,
   an existing culvert from (48, 12) to (54, 12), a Filled ditch at 46, 10, 2 × 4, a Pond at 10, 60, 6 × 6
   and a Culvert from (12, 62) to (12, 12). West is 146.4 m² short. If the existing culvert ends at 53.99,
   the plan passes with no finding. Only a *new* culvert gets advice that it connects nothing. A gap of
   1 cm between two pieces of a ditch does the same.
3. **An applicant's drawing can bring its own existing paving.** "Add to this plan" is the dialog's
   first choice for a tied plan. A file with Existing paving and a Building, both at 20, 40, 20 × 30,
   then owes nothing and passes. The dialog counts the paving, but doesn't say that the site will change.
4. **An area that's a MultiPolygon becomes two areas with one name.** With "Polder" at 0, 0, 100 × 100 and
   110, 0, 90 × 100, and an existing culvert between their ditches, a building in one part and a pond in
   the other give "Polder 90.0 m² short" and "Polder 436.0 m² to spare". Should the parts balance as one?
5. **10 cm will do for a ditch, a bank or a dam.** Filling the ditch at 30, 10, 10 × 4 owes 177.1 m², and
   at 10 × 3.9 it owes 39.0. Paving at 0, 14, 95 × 5 owes 21.4 m² for banks, and at 0, 14.1 nothing,
   though it covers nearly all of the bank. A pond that stops 0.1 m from East's ditch needs no dam.
6. **"Replace the proposal" doesn't keep the old one under New.** After a reload, a pond and a culvert
   that had been added to the old proposal can't be had back.
