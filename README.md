# Paving and Pond Balance

A page for a water board's permit officer. Draw a development over a polder, and it works out how
much open water the new roofs and paving require, separately for each water level area. It also
checks the mowing strips along the ditches, and prints the balance with any shortfall.

It's written in Stet, whose pages are experimental, and it has only been tried in Chromium. There's
no server: the plan is saved in the browser, and in any file that you download. An outline isn't
saved until it's finished, and a browser that's killed can lose the last minute of work.

    stet run --watch    # serves it at http://127.0.0.1:8080 (needs Node 22.15 or later)
    stet test           # the page tests need Chromium
    stet test --scripts # also times large imports in the built page, and fills its storage
    stet prove
    stet release        # writes the site to site/dist

## Using it

It opens on an invented business park that has two problems. Lay a culvert from Heron pond to the
ditch beside it, and drag the workshop out of the mowing strip, and the plan passes.

- **Proposal** has buildings, paving, ponds, new ditches, fills and culverts. Drag a rectangle, or
  click out any outline. Select a shape to see how it's split, to reshape it or to type its size.
  A selected building can be ticked as a **Green roof**, and paving as **Permeable**.
  A connected pond can be grown by just enough to meet a shortfall. Without a mouse, pick a tool and
  press Enter on the map, and then type the corners. With nothing selected, the arrows pan the map.
  While a menu is open, Backspace and Delete leave the plan alone.
- **Turn** goes 5° at a press, and each press is a step for Undo. Presses with no other edit between
  add up to one turn from where the shape lay, to within 1 mm, and a total of nothing or a full circle
  puts it back exactly. Undo takes a press off the total, and a reload keeps it.
- **A corner that areas share** is dragged in all of them. A typed corner takes along only the corners
  that were at its point when it was chosen, by selecting its area or in Corner, and that no other edit
  has parted from it since. Adding or removing a corner chooses anew, unless the chosen one is still
  where it was typed. Another area that it would flatten keeps the corner where it was when chosen,
  and a number that would flatten the corner's own shape is refused.
- **Existing site** has the water level areas and what's there today. **New** starts a blank site.
  Its menu also has the last ten plans that New, Open or an import replaced, as far as they fit.
- **When the browser's storage is full** (it holds about 5 MB), the open plan comes first, and then the
  replaced ones, newest first. The oldest are dropped until the rest fit, and the page names each that
  goes, as it does an eleventh. If the open plan wouldn't fit even without them, none is dropped, and
  the page says that it isn't saved. It asks before replacing a plan that can't be kept.
- **Rules** has the board's ratios, bank slopes and strip width, and each area's levels. The numbers
  that it starts with are examples, and aren't any real board's. Every number field, here or for a
  shape, takes a comma or a point as the decimal mark, and neither as a thousands mark. One that
  refuses an entry gives its range and how many decimals it takes.
- **Open, The example and Back to** ask first if that plan has another ratio, slope or strip width, and
  list each with both values. **Keep my rules** opens it with the current ones, and **Use its rules**
  as it is. Either way it keeps its levels, and one Undo brings back the plan that was open.
- **Import** and **Export** take shapes in and out as GeoJSON (below). To try them, import
  samples/survey.geojson as a new plan, add samples/drawing.geojson, and grow Hall pond until the plan
  passes. Both are invented.
- **Balance sheet** prints the map, the findings and every line of the working. If the site is over
  about 400 m wide or 275 m deep, and the proposal is a small part of it, that gets a close-up too. On
  any map, a name that would run into another is left out until there's room for it.

## The rules

From the brief:

1. Each area balances by itself. One's surplus never meets another's shortfall.
2. A shape on a boundary is split between the areas, with nothing lost or counted twice.
3. A pond earns credit only if it connects to its own area's water.
4. Paving over existing paving adds no demand.
5. No building may stand in a mowing strip.

The brief leaves the rest open, and the owner has settled it as follows. Saved plans and plan files
are judged by today's rules, whenever they were drawn.

- **The sum.** New roofs, new paving and filled water are each owed at their own ratio, as open
  water. Water is drawn at its waterline, and a bank adds length × slope × rise ÷ 2 to it. Storage
  is open water × the area's allowed rise, which only counts up to the top of the banks. Quantities
  are measured to 0.1 m² or 0.1 m. Then debts are rounded up, and credits down.
- **Green roofs and permeable paving.** What a ticked building would add to New roofs goes on Green
  roofs instead, and what ticked paving would add to New paving goes on Permeable paving. So each
  square meter is owed on just one of the four lines, and each line is measured and rounded by itself.
  Their ratios start at 7.5% and 5%, and no shape starts ticked, in older plans too. Of two overlapping
  buildings, or two pavings, the top one decides. For strips, banks and filled water, a ticked shape
  is still a building or paving. On hard ground it adds no demand, as a plain one doesn't. The map
  gives it a green pattern wherever it's on top.
- **Overlaps.** A proposed building always counts, as a roof and in a strip, whatever is drawn over
  it, and the map shows it on top. Otherwise the top shape counts, and so does the top area, so
  paving or water replaces an existing building. A fill only affects water. Paving or a roof over a
  ditch also fills it. A roof on hard ground adds no demand either, and taking paving away earns
  nothing. A ditch that a pond is drawn over stays a ditch, and keeps its strips, even with a fill or
  paving between an existing ditch and the pond.
- **Holes** are no part of their shape, in the balance, on the map or for a click. An island has
  banks, a courtyard is no roof, and an area's hole is outside that area. They only come from an
  import, and are moved, turned, resized, grown and duplicated with their shape. A hole never adds
  ground, even where it overlaps another or sticks out of the outline.
- **Touching.** A point touches whatever is within 2 mm of it, in any direction. A corner that
  close to another becomes one with it, a side is bent through a corner that close to it, and a
  culvert reaches water that close to its end. That closes the hairline gaps that turning a shape
  can leave. What's left is measured as it lies, even the thin wedge where two sides part or cross
  at a small angle. Bending a long side moves a little ground: 1 or 2 m² for each kilometer of it.
- **Connecting** means sharing a side, however short, or having a culvert with both ends in water.
  A corner isn't enough, and nor is a way round through another area. A culvert that ends on a
  boundary hasn't crossed it.
- **An area's own water** is each body of today's water that has **25 m² or more** in it, even one
  that leads nowhere. A body is measured inside that one area, with all that's joined to it there
  today, to 0.1 m². A smaller one connects nothing by itself, and is never cut off. Leaving it alone
  costs nothing, and filling it or taking its banks is owed as for any water.
- **Dams.** If the plan cuts a body of an area's own water in two, the smaller part is lost unless
  it's joined up again. Of two parts that differ by less than 0.1 m², the one with more new water
  joined to it is kept, or else the one with more bank, or else the larger, or else the one whose new
  banks have more room.
- **New water may not join two levels.** It needs a dam if it shares a side with water in another
  area, or with existing water outside every area, or if an existing culvert joins it to either. It
  also does if it crosses a gap between two areas' water, however narrow. The new water's ground is
  still split and credited.
- **A body under 25 m² is no weir,** if a shared side or an existing culvert joins it to another area's
  water, or to existing water outside every area. New water needs a dam if it shares a side with such
  a body, or if an existing culvert joins it to one. A new culvert needs a dam if it joins any other
  water to one, new or existing. That body is measured as it is today, but a dam in it parts the two
  levels, unless a culvert leads through the dam. A larger body that crosses a boundary only gets
  advice, as if a weir stood there, so new water or a culvert may open onto it within one area.
- **Banks** lie where water meets grass in the areas. Against paving or a building there's taken to
  be a wall. The face of a dam makes up for lost banks, but never earns credit. Each stretch counts
  once, for the area that its water is in. Their lengths are within 0.1 m of what's drawn, whichever
  way the site faces.
- **A new bank needs room.** A stretch is in New banks only if the ground straight out from it, square
  to the waterline, is grass in the plan and inside the areas for the bank's whole width. That's the
  new slope × the bank height of the water's area, less 2 mm. Two banks may face each other over the
  same grass. The rest is shown as Banks without room, and earns nothing. Banks lost count however
  narrow their grass is, unless the 2 mm rule has closed it up.
- **Mowing strips** run all round a ditch, from the top of its bank. Paving may lie in one, and an
  existing building is only a problem beside new water. A building on the bank counts as in the
  strip, but a strip width of 0 turns the whole check off. A ditch outside every area takes its bank
  height from the area that the building or pond is in. Where that's outside too, the strip starts at
  the waterline.
- **A new pond in a ditch's strip** gets advice, and a strip of its own all round, as a new ditch has.
  That takes in all of the pond's new water, even beyond a road that divides it, and all new
  pond water that's joined to that by shared sides. Other ponds have no strip.
- **The verdict.** A plan fails if an area is short, a building is in a strip, or new water or a new
  culvert needs a dam. It also fails if a proposed shape counts for 0.05 m² or more outside every area,
  or a new culvert has both ends in water, unless both are in one area's water. An end on a boundary
  counts for either side. Any other finding is advice.

## Limits

The owner has left these as they are. REVIEWS.md has an example of each.

- A boundary that's a little off can lend a ditch to the wrong area, since a sliver of 25 m² is that
  area's own water, and the plan then only gets advice.
- New water has no least width, so a very narrow ditch earns mostly bank.
- An applicant's drawing can arrive ticked, which the import's dialog doesn't point out, and a tick
  that isn't `true` is charged as plain without a word.
- Grow can trade a shortfall for another problem, and can refuse where there's room, as for a pond
  that would grow off its culvert or is dug in paving.
- An existing culvert that ends 1 cm short of the water, or a gap of 1 cm in a ditch, parts that water
  today, and so can hide what a dam cuts off.
- An applicant's drawing that's added to a plan can bring its own Existing paving, and owe nothing for
  what it builds there.
- An area that's imported as a MultiPolygon becomes several areas with one name, which balance apart.
- A ditch, a bank or a dam has no least width, so 10 cm of one counts as a whole one.
- Replace the proposal doesn't keep the old proposal under New, so it's gone after a reload.

## Import and export

**Import** reads a GeoJSON FeatureCollection in RD meters: x east, y north, and any height ignored.
Before anything changes, a dialog counts the shapes of each kind, and lists each feature that's left
out, and why. Shapes go on top, in the file's order, and one Undo reverses an import.

- **New plan** has the same rules and only these shapes. It takes its title from the file's name.
- **Add to this plan** keeps all that's there.
- **Replace the proposal** first removes every proposed shape, and leaves out the file's areas and
  existing shapes. It never changes the existing site, the levels or the rules.

**The file's form.**

    {"type": "FeatureCollection", "features": [
      {"type": "Feature",
       "properties": {"kind": "Water level area", "name": "East", "level": -2.5, "bank_height": 1, "rise": 0.2},
       "geometry": {"type": "Polygon", "coordinates": [
         [[120100, 450000], [120200, 450000], [120200, 450100], [120100, 450100], [120100, 450000]]]}}]}

- `kind` is a tool's label, in any letter case: Building, Paving, Pond, New ditch, Filled ditch,
  Culvert, Water level area, Existing ditch, Existing pond, Existing building, Existing paving or
  Existing culvert. For features with no such kind, pick one kind for them all, or leave them out.
- `name` names the shape, or else it's named as a drawn one.
- A Building is ticked if its `green_roof` is `true`, and Paving if its `permeable` is. Any other
  value, or either of them on another kind, ticks nothing. Export writes them for ticked shapes, so
  that the figures come back the same.
- An area takes `level`, `bank_height` and `rise`, rounded to centimeters. Where one is missing or
  null it gets the blank site's, and the dialog names that area.
- A culvert is a LineString, of which the ends count. Any other shape is a Polygon, or one part of a
  MultiPolygon, wound either way, and with any holes. Other geometry is left out, and so is a shape
  with no size. Corners are rounded to millimeters. A hole with fewer than three has no ground in it,
  and isn't kept.

**Position.** A plan's first import ties it to RD. East 0, South 0 becomes the middle of the imported
shapes' bounds, rounded down to whole meters. That origin is saved, and later imports line up with
it. The sheet gives it, and a selected shape gives its chosen corner in RD. Older plans open untied.
Shapes that span over 3,999 m may only fit if their middle is rounded up. Then it is, so that the
export of such a plan can be imported again.

**The limits.** The whole import is refused, with the reason and any feature at fault, if:

- the file isn't a FeatureCollection, or nothing in it is taken;
- a shape that's taken has a coordinate outside RD (x from -7,000 to 300,000, y from 289,000 to
  629,000), or more than 2 km east, west, north or south of the origin;
- an area's level isn't a number from -20 to 400, or its bank height or rise from 0.01 to 10. That's
  judged after rounding, and only for an area that's taken;
- the plan would have over 10,000 corners, with its holes' corners, and without a ring's closing
  repeat.

**Export** writes every shape in that same form, marked as EPSG:28992. Imported as a new plan, under
the same rules, it has the same figures and verdict. An untied plan has to import something first.
Rings are wound as they're drawn. Drawing has no limit on corners, and can take a shape out of RD.
Such a plan is still exported, with a warning that it can't be imported.

**Times,** in seconds, from test/large_imports.mjs in Chromium, on four cores with no GPU:

| | The sample survey: 300 shapes, 5,000 corners | Two of it: 10,000 corners with the drawing |
|-|-:|-:|
| Show the dialog | 0.1 | 0.2 |
| Import | 0.5 | 1.0 |
| Add the drawing, or make an edit | 0.3 | 0.6 |
| Grow a pond | 1.6 | 4.2 |
| Zoom, with a green roof | 0.1 | 0.1 |
| Show the sheet | 0.15 | 0.3 |
| Export | 0.1 | 0.1 |

Each step of a drag is an edit, so a drag on a survey is jerky. Many small shapes, or many crossings,
take longer. Importing 2,500 rectangles took from 3 to 9 s, and a grid of 200 ditches with 10,000
crossings took 12 s and 1 GB. Far more crossings than that could stop the tab, so an import's sums
are done before it's saved.

## What's proved, and what's tested

The page cuts the site into *patches*: pieces of ground that each have one area, one cover today and
one in the plan. The balance and the map's colors both come from those patches.

### Proved

The proofs take the measuring as given. Each patch's outline and size, which patches share a side and
for how long, how far apart they are, and which hold a culvert's end, are only tested. So are showing,
printing and saving the results. Within those limits, these hold for every plan that gets a verdict.

- **The verdict.** A plan fails if one of the things under The verdict, above, is true. Otherwise it
  passes, once it proposes something. Each shortfall and each blocked strip is among the findings. In a
  plan that passes, each area by itself gains at least the storage that it loses, going by its measured
  quantities, and every proposed building leaves the strip's whole width, whatever is drawn over it.
- **Levels.** A plan is found to need a dam when the rules above say so, and only then. So in a plan
  that passes, an area's new water shares no side with another area's water, or with existing water
  outside every area. Nor does the plan join other water to a body under 25 m² that's no weir, and
  each new culvert has a dry end, or both in one area's water. The rules still let two levels meet
  through a larger body, or where they do today. Which shape the finding names, and the rule on
  crossing a gap between areas, are only tested.
- **Splitting.** Patches are made from bands that run west to east. Where the bands fall, and where the
  shapes' sides cross them, are only tested. From there on, no ground is lost or counted twice. A patch
  lies under just the shapes that have it inside their outline and in none of their holes. A shape gets
  one share for each area that it reaches, right to within 0.1 m², and its shares add up to its
  patches, rounded to 0.1 m².
- **Area and cover.** A patch is in the top area that's over it. Its cover today and in the plan
  follow from the shapes over it, as Overlaps says. No water appears unless it's dug, and every
  patch under a proposed building is a roof. A ditch that's there today stays a ditch wherever it
  still holds water.
- **Demand.** An area is charged for all its new roof and paving on ground that wasn't hard, and for
  no other. So paving over paving adds nothing. Each charged patch is on just one of the four lines,
  by the tick of the top building over it, or else of the top paving. In a plan with nothing ticked,
  Green roofs and Permeable paving are empty.
- **Connecting.** A body of today's water is an area's own if it comes to 25.0 m² or more in that
  area, and only then. Water is connected only if shared sides and culverts lead from it, inside its
  area, to own water that the plan leaves. Water that's joined in this way to connected water is
  connected too. An area with no own water left gets no credit, and in one where nothing is filled,
  all its own water stays connected. Once something is filled, it's proved just that some of what's
  left stays connected. Which part that is, and so how much a dam cuts off, is only tested.
- **The quantities.** An area is credited with all its new water that's connected, and no other.
  Water filled is its water that's gone. Water cut off is what stays but isn't connected, apart from
  bodies under 25 m². Where its connected new water meets grass in the areas, the length with room is
  in New banks, and the rest in Banks without room. Finding that room is only tested. Banks lost are
  today's banks, less those of the water that stays and isn't cut off, and never below 0. Each quantity
  is rounded to the nearest 0.1.
- **The sum.** Each line is its quantity at its own rate, with debts rounded up and credits down. That
  never hides a shortfall. It adds less than 0.6 m² to one, or 0.7 m² in an area that has Green roofs or
  Permeable paving, or 0.8 m² with both. Storage lost and gained are right to the nearest 0.01 m³.
- **Mowing strips.** A new pond is reported if it's nearer to a ditch than the bank and the strip
  allow, and only then. Those are the only ponds with a strip, along with new pond water that's joined
  to them. A building is reported if it's that near to a ditch or to such a pond, and the building or
  the water is new, and only then. Neither is said to leave more room than it does. The bank has the
  new slope only where the water is new. Its height is that of the water's area, or for water outside
  them all, that of the building's or pond's.

For an import, the proofs start once the file has been read. Reading it, an area's levels, where a new
origin falls, and when an import is refused, are only tested.

- **No feature goes missing.** Each feature, or part of one, is either taken or listed as left out. If
  the import goes ahead, each that's taken goes on top in the file's order, with its kind, its tick
  and any name. Every corner that was read is placed to within 1 mm, holes and all.
- **What an import keeps.** The rules never change. Adding keeps every shape as it was. Replacing the
  proposal keeps the existing site and its levels, and adds nothing to them. Neither moves the origin
  of a plan that's tied. That an earlier plan can be had back, by Undo or from New, is only tested.

Of the replaced plans, it's proved just that the count to keep is the most that fit in a given room,
newest first, up to ten. Measuring the plans and the room, and saving them, are only tested.

### Checked as it runs

- A plan that's loaded or edited has to have different ids for its shapes, enough corners for each,
  and all its numbers in range. Only its buildings and paving may be ticked. An outline that's drawn or
  edited has to have ground inside it.
- A pond that's grown is reviewed again, and is only kept if it meets the shortfall. In all, it
  may take no more than it did of roofs, paving and ground outside the areas that it was in. It may
  still give the plan another problem, such as a building in its strip.
- Each import counts the corners of the plan that it would make, and is refused if they're over 10,000.
- Each export is read back, to see whether an import would refuse it.

### Only tested

- **The geometry that feeds the proofs:** the 2 mm rule, where the bands and crossings fall, the
  patches' outlines, which of them touch and for how long, and which hold a culvert's end. Slanting
  shapes, from slivers to several kilometers across and anywhere on the site, are checked against
  plain clipping. Their charges and credits are right to the rounding, and their shares to 0.1 m².
  Where a corner is within 2 mm of a side, the split is allowed 4 mm × the shape's perimeter more.
- **Which part of a dammed ditch is kept,** and that the rest is lost. Generated sites, holes and all,
  are checked against a model that counts squares, for every quantity that enters the balance, and for
  the shapes that need a dam.
- **That the rules on levels leave no way round.** Generated chains of puddles and culverts, from one
  area's ditch to another's, have to fail unless they're all there today.
- **The lengths of the sides that make up the banks, and how much of each has room.** Slanting and
  almost level sides are checked against a model that walks along them, and straight out from them.
  Sites have to keep their banks, with room and without, when they're flipped, turned by any angle,
  or drawn 1 mm out. They have to need the same dams at any angle, too.
- **The distance from an obstacle to a ditch,** and which of several stacked shapes is named.
  Generated sites, with generated rules, match a model that measures between cells: exactly when
  they're square to the map, and to within 3 mm at any other angle.
- **That an export has the same figures and verdict.** Generated plans with holes and ticks are
  exported and imported at another origin, and have to match to the square millimeter.
- **That a tick changes nothing else.** Generated sites have to keep their other quantities, and all
  their findings but a shortfall, when their ticks are taken off.
- **That the newest work is kept.** Random edits and replacements in nearly full storage have to match
  a model, in what's stored, asked and said. test/old_plans.mjs does it with ten large surveys.
- **That opening a plan asks before it changes a rule,** for each rule and each way of opening one.
- **Typed corners and Turn.** However a corner is typed, generated areas have to end up as one drag
  would leave them. Random presses of Turn have to come to one turn by their total.
- Advice other than a pond in a strip, the size given for ground outside the areas, the order of the
  findings, that a pond is grown by no more than it needs, and editing. A pond is only grown about
  its middle, so one that has to grow off its culvert is said to have no room. Near paving or a
  building, it may be grown past a smaller size at which its bank still had room.
- All that the page shows and does, and how it reads a typed number. Page tests read back its
  figures, lists, verdict and drawing.

Printing was checked by eye. The site reaches 2 km each way from its origin. An edit to the example
took one frame, and an edit to a plan of 220 overlapping shapes took from a tenth of a second to
two thirds, the longer when they're crowded and all slant.

## The code

| In site/src | |
|-|-|
| rules/ | Plain functions, with the claims. assessment.stet and review.stet tie the steps together, so start there. geojson.stet, importing.stet and exporting.stet take shapes in and out. |
| rules/proofs/ | Lemmas, which a reader of the rules can skip. |
| state/ | The saved plan, its history and the room to store it, the camera, the tools and the pointer. |
| map/, panels/, sheet.stet | The views. report.stet has the words that they share. |
| opening.stet | Opens another plan, and asks what has to be asked first. |
| exchange.stet, import_dialog.stet | Import and Export, whose words are in import_words.stet. |

It uses Stet's look, icons, data_table, gestures, undo, uploads, and the widgets for dialogs, menus,
shortcuts, tabs, toasts and tooltips. These parts were left:

- extra/zoomable, apart from its buttons, since it's for a picture with edges, and its drag always
  pans. Its guide points to extra/gestures for a canvas.
- extra/panes, since the side columns hold forms of a fixed width, and stack on a phone.
- extra/data_table in the side columns and the import's dialog, whose short lists of figures have no
  headers or order to choose. The sheet's tables use it, and so does the list of rules that differ.
