# Reviews

## 2027-01-09, at cf69b9c

A rectangle is its East and South, then width × depth. The site is the ticket's: West at 0, 0,
100 × 100 and East at 100, 0, 100 × 100, with a blank site's rules and levels.

### What was tried

All of it was in the built page in Chromium, with real mouse, key and touch events.

- The ticket's cases 2, 3, 5 and 7 and the paving of case 4, which give its figures, and about 30
  other plans where rules meet: scraps of ditch, dams, culverts, fills, strips and growing a pond.
- 600 random plans with slanting, self-crossing and nearly touching outlines, holes and ticks. Their
  roofs, paving, filled water and new water were within 0.12 m² of a separate scan-line count. 150 of
  them came back the same from an export, and 150 kept their verdict when mirrored.
- Undo and Redo of a tick, leaving a field half typed, odd numbers, keys under a dialog, two tabs, a
  damaged save, printing from the map, and a sheet of 1,200 shapes.
- Imports of 8,000 to 9,600 corners. The slowest step took 5.5 s.
- Replacing large plans again and again, and getting them back, which found the one bug.

### Bug: once old plans fill the browser's storage, the newest work is what's lost

**Input.** Make a survey with an area at 0, 0, 1000 × 1200, an existing ditch at 0, 10, 990 × 4, and
2,000 existing buildings of 10 × 10, in rows of 50. That's 8,008 corners, so it's within the limit. In
a fresh browser, import it as a New plan ten times, as permit1.geojson to permit10.geojson. Place a
Building in permit10. Choose New, then "Blank site, same rules". Reload, and open the New menu.

**Right answer.** The menu offers "Back to “permit10”", with its building. README.md says that it has
the last ten plans that were replaced. If ten don't fit, the one to lose isn't the one just worked on.

**What it did.** The menu has permit9 down to permit1, and permit10 is gone for good. The page said
"Opened “New plan”. Undo brings back the plan you had", and "Your changes couldn't be saved on this
device". That notice comes after the plan is overwritten, and doesn't say which plan is at risk. The
blank site *was* saved. It doesn't clear up, either: importing permit11, 12 and 13 in turn lost
permit10, 11 and 12, and kept the nine oldest.

The old plans also crowd out the open one. After the ten imports, the 23rd building placed in permit10
couldn't be saved, with the same notice, and was gone after a reload. So was a survey of 2,400
buildings that was added to the blank site. The page has no way to remove an old plan. Each of these
plans takes 0.52 MB of about 5.2 MB. The sample survey takes 0.17 MB, so eleven of those would fit.

### For the owner to decide

Each of these was seen, and follows README.md as it stands.

1. **Two levels can be joined through an existing culvert and a puddle** (marked † in README.md). Take
   existing ditches at 0, 10, 95 × 4, at 102, 10, 3 × 4 and at 120, 10, 80 × 4, and an existing culvert
   from (94, 12) to (103, 12). A New ditch at 105, 10, 15 × 4 lets West drain into East, and the plan
   passes with no finding. So does a Culvert from (104, 12) to (125, 12). It also passes if a scrap is
   dammed right on the boundary, and an existing culvert leads through that dam.
2. **A new culvert can join two areas' ditches just outside the areas.** With existing ditches at
   50, -10, 4 × 40 and 150, -10, 4 × 40, a Culvert from (52, -5) to (152, -5) passes with no finding.
   New water there would fail.
3. **A boundary that's 30 cm off lends a ditch to the wrong area.** An existing ditch at 96, 0,
   4.3 × 100 has 30 m² in East, which makes it East's own water. A Pond at 115, 40, 20 × 20 with a
   Culvert from (120, 45) to (100.1, 45) earns 436.0 m² in East, though it drains to West's ditch. The
   plan passes, with advice.
4. **Very narrow ditches earn mostly bank.** With the existing ditch at 0, 10, 95 × 4, three New ditches
   of 0.1 × 80, at 80, 14, at 85, 14 and at 90, 14, are 24.0 m² of water and earn 240.1 m². That pays
   for a Building of 40 × 30. Should new water have a least width?
5. **An applicant's drawing can arrive ticked** (marked †), which halves what it owes. The import's
   dialog counts a green roof as a plain Building. And `"green_roof": 1` is charged as plain, unremarked.
6. **Grow can trade a shortfall for another problem, or refuse where there's room.** With that ditch, a
   Building at 10, 24, 50 × 40, a Pond at 70, 22, 10 × 10 and a Culvert from (75, 25) to (75, 12), Grow
   takes the pond into the ditch's strip, and the building then fails in the pond's. It says "There's no
   room" for an L-shaped pond in open grass that would grow off its culvert, and for a pond that's dug
   in paving.
