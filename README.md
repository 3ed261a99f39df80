# Paving and Pond Balance

This page helps a permit officer at a Dutch water board to check a building plan. Rain runs straight
off new roofs and paving, so the board asks for new open water to store it. You draw the plan over
the site, and the page works out how much water is owed and how much the plan provides. It also
checks the strips that mowing machines need along the ditches, and prints the balance with any
shortfall.

A polder is divided into *water level areas*, and the water in each is held at its own level. That
level is given in meters above or below *NAP*, the Dutch zero for heights, which is about sea level.
Where two areas meet, a dam or a *weir* keeps their water apart. A weir is a low barrier in a ditch,
which holds the higher water back. So a pond in one area does nothing for the next, and each area
has to balance by itself. A pond also has to connect to its own area's water, either directly or
through a *culvert*, which is a pipe under the ground.

## Starting it

The page is written in Stet, and needs that toolchain and Node 22.15 or later. Run this in the
project's folder, and open http://127.0.0.1:8080 in a browser:

    stet run

It opens on an invented business park that has two problems. If you lay a culvert from Heron pond to
the ditch beside it, and drag the workshop out of the mowing strip, the plan passes.

There's no server, so your plan is saved in the browser, and in any file that you download. An
outline isn't saved until it's finished, and a browser that's killed can lose the last minute of
work. Stet's pages are experimental, and this one has only been tried in Chromium.

## Checking a permit

In this example, someone applies to build a sports hall across the boundary between two areas. You
can drag each shape out on the map, but typing it gives exactly these figures. To add a shape, pick
its tool and choose **Place one**. Then fill in its fields from the table, and press Enter after
each. East and South say where its northwest corner is.

| Tool | Name | East (m) | South (m) | Width (m) | Depth (m) |
|-|-|-:|-:|-:|-:|
| Water level area | West | 0 | 0 | 100 | 100 |
| Water level area | East | 100 | 0 | 100 | 100 |
| Existing ditch | Main ditch | 0 | 10 | 95 | 4 |
| Building | Hall | 70 | 40 | 40 | 30 |
| Pond | Hall pond | 20 | 40 | 20 | 20 |

1. **Start a plan.** Choose **New**, and then **Blank site, same rules**. Type Sports hall over the
   title at the top.
2. **Enter the site,** under **Existing site**. The blank site has one area already, so select Water
   level area 1 in the list, and make it West. Add East, and set its water level to -2.5. Then add
   Main ditch.
3. **Check the board's numbers,** under **Rules**. Those that the page starts with aren't any real
   board's, but leave them for this example. New roofs owe 15% of their size in open water.
4. **Draw the proposal,** under **Proposal**. Add Hall. It has 900 m² in West and 300 m² in East, so
   West is 135.0 m² short, and East is 45.0 m² short.
5. **Add the water.** Add Hall pond. The figures don't change yet, and the page says that Hall pond
   earns no credit for 400.0 m² that isn't connected.
6. **Connect it.** Add a Culvert. For Corner 1, enter 30 in Its east and 50 in Its south, and for
   Corner 2, enter 30 and 12. West now has 301.0 m² to spare. East is as short as before, since
   West's water can't help it.
7. **Mend the plan.** Click Hall on the map, and set its East to 55, so that it's all in West. West
   has 256.0 m² to spare, East is "In balance", and the verdict is "The plan meets the board's
   rules".
8. **Print it.** Choose **Balance sheet**, and then **Print**. To keep the plan in a file too, go
   **Back to the map** and choose **Download**.

The sheet has the map, the findings and every line of the working. This is West's:

| Item | Working | Owed (m²) | Provided (m²) |
|-|-|-:|-:|
| New roofs | 1,200.0 m² × 15.0% | 180.0 | |
| New water | 400.0 m², connected | | 400.0 |
| New banks | 80.0 m × 3.0 × 0.30 m ÷ 2 | | 36.0 |
| Total | | 180.0 | 436.0 |

The pond's sloping banks count too, because they hold water as it rises. Below the table, the sheet
says, "At a rise of 0.30 m, 54.00 m³ of storage is lost and 130.80 m³ gained."

If you have a survey of the site and the applicant's drawing as GeoJSON files, **Import** can take
the place of drawing them. Their positions have to be in *RD*, the Dutch national map grid, which is
in meters. To try it, import samples/survey.geojson as a new plan, and add samples/drawing.geojson
to it. Then select Hall pond and choose **Grow to meet the shortfall**, and the plan passes. Both
files are invented.

## What you can rely on

The page first measures your drawing, and then applies the rules to what it measured. Most of the
rules are *proved*, which means that a program has checked them for every possible plan. The rest of
the page is *tested*, which means that it gave the right answers on many plans, both handmade and
random.

If the measuring is right, then it's proved that in a plan that passes:

- Each area, by itself, gains at least as much storage as it loses. Rounding the sum never hides a
  shortfall.
- New roofs and paving are charged once, in the area where they lie, unless the ground was hard
  already.
- New water has only earned credit if it connects to its own area's water.
- No proposed building stands in a mowing strip.
- An area's new water shares no side with another area's water, and no new culvert leads from one
  area's water to another's.

It's also proved that a plan only fails if it breaks one of the rules below.

The measuring itself is only tested. That covers sizes, lengths and distances, and which shapes
touch. So is the choice of which part of a dammed ditch is kept, and with it how much a dam cuts
off. Drawing, editing, reading and writing files, saving, and all that the page shows and prints are
only tested too.

A plan can meet every rule and still deserve a second look, so read [Limits](#limits) too. Further
down, [The proofs and tests in detail](#the-proofs-and-tests-in-detail) says just what each covers.

## The rules

These rules judge every plan, whenever it was drawn or saved.

### The verdict

A plan fails if an area is short, if a building stands in a mowing strip, or if the plan joins two
levels. It also fails if a proposed shape counts for 0.05 m² or more outside every area. Any other
finding is advice.

### The balance

- **Each area balances by itself,** so one's surplus never meets another's shortfall. A shape on a
  boundary is split between the areas, with nothing lost or counted twice.
- **The sum.** New roofs, new paving and filled water are each owed at their own ratio, as open
  water. Water is drawn at its waterline, and a bank adds length × slope × rise ÷ 2 to it. Storage
  is open water × the area's allowed rise, which only counts up to the top of the banks. Quantities
  are measured to 0.1 m² or 0.1 m. Then debts are rounded up, and credits down.
- **Hard ground.** Paving or a roof adds no demand where there's paving or a building today, and
  taking paving away earns nothing.
- **Green roofs and permeable paving** are owed on their own lines, in place of New roofs and New
  paving. So each square meter is on just one of the four lines, and each line is measured and
  rounded by itself. Their ratios start at 7.5% and 5%, and no shape starts ticked as either, in
  older plans too. Of two overlapping buildings, or two pavings, the top one decides. For strips,
  banks, filled water and hard ground, a ticked shape is like a plain one. The map gives it a green
  pattern wherever it's on top.

### Shapes

- **Overlaps.** A proposed building always counts, as a roof and in a strip, whatever is drawn over
  it, and the map shows it on top. Otherwise the top shape counts, and so does the top area, so
  paving or water replaces an existing building. A fill only affects water. Paving or a roof over a
  ditch also fills it. A ditch that a pond is drawn over stays a ditch, and keeps its strips, even
  with a fill or paving between an existing ditch and the pond.
- **Holes** are no part of their shape, in the balance, on the map or for a click. An island has
  banks, a courtyard is no roof, and an area's hole is outside that area. They only come from an
  import, and are moved, turned, resized, grown and duplicated with their shape. A hole never adds
  ground, even where it overlaps another or sticks out of the outline.
- **Touching.** A point touches whatever is within 2 mm of it, in any direction. A corner that
  close to another becomes one with it, a side is bent through a corner that close to it, and a
  culvert reaches water that close to its end. That closes the hairline gaps that turning a shape
  can leave. What's left is measured as it lies, even the thin wedge where two sides part or cross
  at a small angle. Bending a long side moves a little ground: 1 or 2 m² for each kilometer of it.

### Connected water

- **New water earns credit only if it connects to its own area's water,** directly or through other
  water. Two waters connect if they share a side, however short, or if a culvert has an end in each.
  A corner isn't enough, and nor is a way round through another area.
- **An area's own water** is each body of today's water that has 25 m² or more in it, even one that
  leads nowhere. A body is measured inside that one area, with all that's joined to it there today,
  to 0.1 m². A *small body*, of less than that, connects nothing by itself, and is never cut off.
  Leaving it alone costs nothing, and filling it or taking its banks is owed as for any water.
- **Dams.** If the plan cuts a body of an area's own water in two, the smaller part is lost unless
  it's joined up again. Of two parts that differ by less than 0.1 m², the one with more new water
  joined to it is kept, or else the one with more bank, or else the larger, or else the one whose
  new banks have more room.

### Keeping two levels apart

A plan joins two levels in any of these cases, though its new water is still split and credited:

- New water opens onto water in another area, or onto existing water outside every area. It opens
  onto water if they share a side, or if an existing culvert joins them.
- New water crosses a gap between two areas' water, however narrow.
- New water opens onto a false weir, or a new culvert joins any other water to one, new or existing.
- A new culvert has both ends in water, and they aren't both in one area's water.

A culvert that ends on a boundary hasn't crossed it, so that end counts for either side.

Where existing water crosses a boundary, the page gives advice, and takes a weir to stand there. New
water or a culvert may then open onto it within one area. But a small body is no weir. It's a *false
weir* if a shared side or an existing culvert joins it to another area's water, or to existing water
outside every area. Its size is measured as it is today, but a dam in it parts the two levels,
unless a culvert leads through the dam.

### Banks and mowing strips

- **Banks** lie where water meets grass in the areas. Against paving or a building there's taken to
  be a wall. The face of a dam makes up for lost banks, but never earns credit. Each stretch counts
  once, for the area that its water is in. Their lengths are within 0.1 m of what's drawn, whichever
  way the site faces.
- **A new bank needs room.** A stretch is in New banks only if the ground straight out from it,
  square to the waterline, is grass in the plan and inside the areas for the bank's whole width.
  That's the new slope × the bank height of the water's area, less 2 mm. Two banks may face each
  other over the same grass. The rest is shown as Banks without room, and earns nothing. Banks lost
  count however narrow their grass is, unless the 2 mm rule has closed it up.
- **No building may stand in a mowing strip,** which runs all round a ditch, from the top of its
  bank. Paving may lie in one, and an existing building is only a problem beside new water. A
  building on the bank counts as in the strip, but a strip width of 0 turns the whole check off. A
  ditch outside every area takes its bank height from the area that the building or pond is in.
  Where that's outside too, the strip starts at the waterline.
- **A new pond in a ditch's strip** gets advice, and a strip of its own all round, as a new ditch
  has. That takes in all of the pond's new water, even beyond a road that divides it, and all new
  pond water that's joined to that by shared sides. Other ponds have no strip.

## Limits

The page follows its rules in each of these cases, but the answer may not be what you'd expect.

- **A boundary that's a little off can lend a ditch to the wrong area.** If 30 cm of a ditch's width
  lies over the boundary for 100 m, that's 30 m², and so it's the next area's own water. A pond
  there that connects to it earns credit, though it drains to the other level. The plan only gets
  advice.
- **A survey that's 1 cm off can hide what a dam cuts off.** If an existing culvert ends 1 cm short
  of the water, or a ditch has a gap of 1 cm, the two parts already count as separate. A dam there
  then cuts nothing off. Only a new culvert gets advice that it connects nothing.
- **New water has no least width,** so a very narrow ditch earns mostly bank. Three ditches of
  0.1 × 80 m are 24.0 m² of water, and can earn 240.1 m².
- **An existing ditch, a bank or a dam has no least width either.** A fill that leaves 10 cm of a
  ditch cuts nothing off. Paving that stops 10 cm from the water owes nothing for the bank, and a
  pond that stops 10 cm from the next area's ditch needs no dam.
- **An applicant's drawing can arrive ticked** as a green roof or as permeable, which halves what it
  owes at the starting ratios. The import's dialog doesn't point that out. Nor does it say when a
  tick is ignored because it isn't `true`, as with `"green_roof": 1`.
- **An applicant's drawing can bring its own Existing paving,** if you choose Add to this plan, and
  then owes nothing for what it builds there. The dialog counts that paving, but doesn't say that
  the site will change.
- **An area that's imported as a MultiPolygon** becomes several areas with one name, and each has to
  balance by itself.
- **Growing a pond can trade a shortfall for another problem,** as when the pond reaches a ditch's
  strip, and gets a strip of its own with a building in it. It can also be refused where there's
  room, as for a pond that would grow off its culvert or is dug in paving.
- **Replace the proposal doesn't keep the old proposal under New,** so it's gone after a reload.

The site reaches 2 km each way from its origin. A large survey is slow to edit, as the times under
[Import and export](#import-and-export) show.

## Drawing and editing

- **Drawing.** Proposal has buildings, paving, ponds, new ditches, fills and culverts, and Existing
  site has the water level areas and what's there today. Drag a rectangle, or click out any outline.
  Without a mouse, pick a tool and press Enter on the map, and then type the corners. With nothing
  selected, the arrows pan the map. While a menu is open, Backspace and Delete leave the plan alone.
- **A selected shape** shows how it's split, and can be reshaped or given a size. A building can be
  ticked as a Green roof, and paving as Permeable. A connected pond can be grown by just enough to
  meet a shortfall.
- **Numbers.** Rules has the board's ratios, bank slopes and strip width, and each area's levels.
  Every number field, there or for a shape, takes a comma or a point as the decimal mark, and
  neither as a thousands mark. One that refuses an entry gives its range and how many decimals it
  takes.
- **Turn** goes 5° at a press, and each press is a step for Undo. Presses with no other edit between
  add up to one turn from where the shape lay, to within 1 mm, and a total of nothing or a full
  circle puts it back exactly. Undo takes a press off the total, and a reload keeps it.
- **A corner that areas share** is dragged in all of them. A typed corner takes along only the
  corners that were at its point when it was chosen, by selecting its area or in Corner, and that no
  other edit has parted from it since. Adding or removing a corner chooses anew, unless the chosen
  one is still where it was typed. Another area that it would flatten keeps the corner where it was
  when chosen, and a number that would flatten the corner's own shape is refused.
- **Two corners of one shape at the same point** are both moved by a drag, and both removed by a
  double click. Typing and Remove only affect the one that's chosen in Corner.
- **The sheet** also gets a close-up of the proposal, if that's a small part of a site that's over
  about 400 m wide or 275 m deep. On any map, a name that would run into another is left out until
  there's room for it.

## Saving and opening plans

- **New** starts a blank site. Its menu also has the last ten plans that New, Open or an import
  replaced, as far as they fit.
- **When the browser's storage is full** (it holds about 5 MB), the open plan comes first, and then
  the replaced ones, newest first. The oldest are dropped until the rest fit, and the page names
  each that goes, as it does an eleventh. If the open plan wouldn't fit even without them, none is
  dropped, and the page says that it isn't saved. It asks before replacing a plan that can't be
  kept.
- **Open, The example and Back to** ask first if that plan has another ratio, slope or strip width,
  and list each with both values. **Keep my rules** opens it with the current ones, and **Use its
  rules** as it is. Either way it keeps its levels, and one Undo brings back the plan that was open.

## Import and export

**Import** reads a GeoJSON FeatureCollection in RD meters: x east, y north, and any height ignored.
Before anything changes, a dialog counts the shapes of each kind, and lists each feature that's left
out, and why. Shapes go on top, in the file's order, and one Undo reverses an import.

- **New plan** has the same rules and only these shapes. It takes its title from the file's name.
- **Add to this plan** keeps all that's there.
- **Replace the proposal** first removes every proposed shape, and leaves out the file's areas and
  existing shapes. It never changes the existing site, the levels or the rules.

**A file** looks like this:

    {"type": "FeatureCollection", "features": [
      {"type": "Feature",
       "properties": {"kind": "Water level area", "name": "East", "level": -2.5, "bank_height": 1, "rise": 0.2},
       "geometry": {"type": "Polygon", "coordinates": [
         [[120100, 450000], [120200, 450000], [120200, 450100], [120100, 450100], [120100, 450000]]]}}]}

- `kind` is a tool's label, in any letter case: Building, Paving, Pond, New ditch, Filled ditch,
  Culvert, Water level area, Existing ditch, Existing pond, Existing building, Existing paving or
  Existing culvert. For features with no such kind, pick one kind for them all, or leave them out.
- `name` names the shape, or else it's named as a drawn one.
- A Building is ticked if its `green_roof` is `true`, and Paving if its `permeable` is. Any other
  value, or either of them on another kind, ticks nothing. Export writes them for ticked shapes, so
  that the figures come back the same.
- An area takes `level`, `bank_height` and `rise`, rounded to centimeters. Where one is missing or
  null it gets the blank site's, and the dialog names that area.
- A culvert is a LineString, of which the ends count. Any other shape is a Polygon, or one part of a
  MultiPolygon, wound either way, and with any holes. Other geometry is left out, and so is a shape
  with no size. Corners are rounded to millimeters. A hole with fewer than three has no ground in
  it, and isn't kept.

**Position.** A plan's first import ties it to RD. East 0, South 0 becomes the middle of the
imported shapes' bounds, rounded down to whole meters. That origin is saved, and later imports line
up with it. The sheet gives it, and a selected shape gives its chosen corner in RD. Older plans open
untied. Shapes that span over 3,999 m may only fit if their middle is rounded up. Then it is, so
that the export of such a plan can be imported again.

**Refusals.** The whole import is refused, with the reason and any feature at fault, if:

- the file isn't a FeatureCollection, or nothing in it is taken;
- a shape that's taken has a coordinate outside RD (x from -7,000 to 300,000, y from 289,000 to
  629,000), or more than 2 km east, west, north or south of the origin;
- an area's level isn't a number from -20 to 400, or its bank height or rise from 0.01 to 10. That's
  judged after rounding, and only for an area that's taken;
- the plan would have over 10,000 corners, with its holes' corners, and without a ring's closing
  repeat.

**Export** writes every shape in that same form, marked as EPSG:28992. Imported as a new plan, under
the same rules, it has the same figures and verdict. An untied plan has to import something first.
Rings are wound as they're drawn. Drawing has no limit on corners, and can take a shape out of RD.
Such a plan is still exported, with a warning that it can't be imported.

**These times** are in seconds, from test/large_imports.mjs in Chromium, on four cores with no GPU:

| | The sample survey: 300 shapes, 5,000 corners | Two of it: 10,000 corners with the drawing |
|-|-:|-:|
| Show the dialog | 0.1 | 0.2 |
| Import | 0.5 | 1.0 |
| Add the drawing, or make an edit | 0.3 | 0.6 |
| Grow a pond | 1.6 | 4.2 |
| Zoom, with a green roof | 0.1 | 0.1 |
| Show the sheet | 0.15 | 0.3 |
| Export | 0.1 | 0.1 |

Each step of a drag is an edit, so a drag on a survey is jerky. Many small shapes, or many
crossings, take longer. Importing 2,500 rectangles took from 3 to 9 s, and a grid of 200 ditches
with 10,000 crossings took 12 s and 1 GB. Far more crossings than that could stop the tab, so an
import's sums are done before it's saved. An edit to the example took one frame. One to a plan of
220 overlapping shapes took from a tenth of a second to two thirds, the longer when they're crowded
and all slant.

## The proofs and tests in detail

The page cuts the site into *patches*: pieces of ground that each have one area, one cover today and
one in the plan. The balance and the map's colors both come from those patches.

### Proved

The proofs take the measuring as given. Each patch's outline and size, which patches share a side
and for how long, how far apart they are, and which hold a culvert's end, are only tested. So are
showing, printing and saving the results. Within those limits, these hold for every plan that gets a
verdict.

- **The verdict.** A plan fails just if the rules above say so. Otherwise it passes, once it
  proposes something. Each shortfall and each blocked strip is among the findings. In a plan that
  passes, each area gains at least the storage that it loses, going by its measured quantities, and
  every proposed building leaves the strip's whole width.
- **Levels.** A plan is found to join two levels when the rules above say so, and only then. So in a
  plan that passes, an area's new water shares no side with another area's water, or with existing
  water outside every area. Nor does the plan join other water to a false weir, and each new culvert
  has a dry end, or both in one area's water. The rules still let two levels meet through a larger
  body, or where they do today. Which shape the finding names, and the rule on crossing a gap
  between areas, are only tested.
- **Splitting.** Patches are made from bands that run west to east. Where the bands fall, and where
  the shapes' sides cross them, are only tested. From there on, no ground is lost or counted twice.
  A patch lies under just the shapes that have it inside their outline and in none of their holes. A
  shape gets one share for each area that it reaches, right to within 0.1 m², and its shares add up
  to its patches, rounded to 0.1 m².
- **Area and cover.** A patch's area, and its cover today and in the plan, follow from the shapes
  over it, as Overlaps says. No water appears unless it's dug.
- **Demand.** An area is charged for all its new roof and paving on ground that wasn't hard, and for
  no other. Each charged patch is on just one of the four lines, by the tick of the top building
  over it, or else of the top paving. With nothing ticked, Green roofs and Permeable paving are
  empty.
- **Connecting.** A body of today's water is an area's own if it comes to 25.0 m² or more in that
  area, and only then. Water is connected only if shared sides and culverts lead from it, inside its
  area, to own water that the plan leaves. Water that's joined in this way to connected water is
  connected too. An area with no own water left gets no credit, and in one where nothing is filled,
  all its own water stays connected. Once something is filled, it's proved just that some of what's
  left stays connected. Which part that is, and so how much a dam cuts off, is only tested.
- **The quantities.** An area is credited with all its new water that's connected, and no other.
  Water filled is its water that's gone. Water cut off is what stays but isn't connected, apart from
  bodies under 25 m². Where its connected new water meets grass in the areas, the length with room
  is in New banks, and the rest in Banks without room. Finding that room is only tested. Banks lost
  are today's banks, less those of the water that stays and isn't cut off, and never below 0. Each
  quantity is rounded to the nearest 0.1.
- **The sum.** Each line is its quantity at its own rate, with debts rounded up and credits down.
  That never hides a shortfall. It adds less than 0.6 m² to one, or 0.7 m² in an area that has Green
  roofs or Permeable paving, or 0.8 m² with both. Storage lost and gained are right to the nearest
  0.01 m³.
- **Mowing strips.** A new pond is reported just if it's nearer to a ditch than the bank and the
  strip allow, and only such ponds, with the new pond water that's joined to them, have a strip. A
  building is reported just if it's that near to a ditch or to such a pond, and the building or the
  water is new. Neither is said to leave more room than it does. The bank has the new slope only
  where the water is new, and the height that the rules give it.

For an import, the proofs start once the file has been read. Reading it, an area's levels, where a
new origin falls, and when an import is refused, are only tested.

- **No feature goes missing.** Each feature, or part of one, is either taken or listed as left out.
  If the import goes ahead, each that's taken goes on top in the file's order, with its kind, its
  tick and any name. Every corner that was read is placed to within 1 mm, holes and all.
- **What an import keeps.** The rules never change. Adding keeps every shape as it was. Replacing
  the proposal keeps the existing site and its levels, and adds nothing to them. Neither moves the
  origin of a plan that's tied. That an earlier plan can be had back, by Undo or from New, is only
  tested.

For storage, the proofs start from the plans' sizes and the room. The open plan is chosen to be
saved if it fits by itself, and then as many replaced plans as fit beside it, newest first, up to
ten. If it doesn't fit, none is dropped to make room. Measuring the plans and the room, when to ask,
and saving are only tested.

### Checked as it runs

- A plan that's loaded or edited has to have different ids for its shapes, enough corners for each,
  and all its numbers in range. Only its buildings and paving may be ticked. An outline that's drawn
  or edited has to have ground inside it.
- A pond that's grown is reviewed again, and is only kept if it meets the shortfall. In all, it
  may take no more than it did of roofs, paving and ground outside the areas that it was in. It may
  still give the plan another problem, such as a building in its strip.
- Each import counts the corners of the plan that it would make, and is refused if they're over
  10,000.
- Each export is read back, to see whether an import would refuse it.

### Only tested

- **The geometry that feeds the proofs:** the 2 mm rule, where the bands and crossings fall, the
  patches' outlines, which of them touch and for how long, and which hold a culvert's end. Slanting
  shapes, from slivers to several kilometers across and anywhere on the site, are checked against
  plain clipping. Their charges and credits are right to the rounding, and their shares to 0.1 m².
  Where a corner is within 2 mm of a side, the split is allowed 4 mm × the shape's perimeter more.
- **Which part of a dammed ditch is kept,** and that the rest is lost. Generated sites, holes and
  all, are checked against a model that counts squares, for every quantity that enters the balance,
  and for the shapes that need a dam.
- **That the rules on levels leave no way round.** Generated chains of puddles and culverts, from
  one area's ditch to another's, have to fail unless they're all there today.
- **The lengths of the sides that make up the banks, and how much of each has room.** Slanting and
  almost level sides are checked against a model that walks along them, and straight out from them.
  Sites have to keep their banks, with room and without, when they're flipped, turned by any angle,
  or drawn 1 mm out. They have to need the same dams at any angle, too.
- **The distance from an obstacle to a ditch,** and which of several stacked shapes is named.
  Generated sites, with generated rules, match a model that measures between cells: exactly when
  they're square to the map, and to within 3 mm at any other angle.
- **That an export has the same figures and verdict.** Generated plans with holes and ticks are
  exported and imported at another origin, and have to match to the square millimeter.
- **That a tick changes nothing else.** Generated sites have to keep their other quantities, and all
  their findings but a shortfall, when their ticks are taken off.
- **That the newest work is kept.** Random edits and replacements in nearly full storage have to
  match a model, in what's stored, asked and said. test/old_plans.mjs does it with ten large
  surveys.
- **That opening a plan asks before it changes a rule,** for each rule and each way of opening one.
- **Typed corners and Turn.** However a corner is typed, generated areas have to end up as one drag
  would leave them. Random presses of Turn have to come to one turn by their total.
- **Editing, and the lesser findings.** That means advice other than a pond in a strip, the size
  given for ground outside the areas, and the order of the findings.
- **That a pond is grown by no more than it needs.** It's only grown about its middle. Near paving
  or a building, it may be grown past a smaller size at which its bank still had room.
- **All that the page shows and does,** and how it reads a typed number. Page tests read back its
  figures, lists, verdict and drawing, and one follows the example under Checking a permit. Printing
  was checked by eye.

## The code

    stet run --watch    # serves the page, and rebuilds it after each change
    stet test           # the page tests need Chromium
    stet test --scripts # also times large imports in the built page, and fills its storage
    stet prove
    stet release        # writes the site to site/dist

Start with site/src/rules/assessment.stet, which takes a plan to its verdict, and promises.stet
beside it, which says what a plan that passes can be relied on for.

| In site/src | What it has |
|-|-|
| rules/ | The rules are plain functions, with their claims. review.stet measures and balances each area, and findings.stet lists the problems and the advice. |
| rules/bodies.stet, connection.stet, main_parts.stet | These find today's bodies of water, what's connected to them, and which part of a dammed one is kept. They build on joining.stet and culverts.stet. |
| rules/dams.stet | This finds what joins two levels, with ways.stet and false_weirs.stet. |
| rules/geojson.stet, importing.stet, exporting.stet | These take shapes in and out. |
| rules/proofs/ | These are lemmas, which a reader of the rules can skip. |
| state/ | document.stet has the open plan and Undo. saving.stet stores it, with as many replaced plans as rules/keeping.stet says. The camera, the tools and the pointer are here too. |
| map/, panels/, sheet.stet | These are the views, and report.stet has the words that they share. |
| opening.stet | This opens another plan, and asks what has to be asked first. |
| exchange.stet, import_dialog.stet | These are Import and Export, whose words are in import_words.stet. |

Each .tests file is named for its subject. Those in rules/ call the rules directly, and share the
sites in sites.tests. The others drive the page, and share the steps in helpers.tests.

The page uses Stet's look, icons, data_table, gestures, undo, uploads, and the widgets for dialogs,
menus, shortcuts, tabs, toasts and tooltips. These parts were left:

- extra/zoomable, apart from its buttons, since it's for a picture with edges, and its drag always
  pans. Its guide points to extra/gestures for a canvas.
- extra/panes, since the side columns hold forms of a fixed width, and stack on a phone.
- extra/data_table in the side columns and the import's dialog, whose short lists of figures have no
  headers or order to choose. The sheet's tables use it, and so does the list of rules that differ.
