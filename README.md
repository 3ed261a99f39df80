# Paving and Pond Balance

A page for a water board's permit officer. Draw a development over a polder, and it works out how
much open water the new roofs and paving require, separately for each water level area. It also
checks the mowing strips along the ditches, and prints the balance with any shortfall.

It's written in Stet, whose pages are experimental, and it has only been tried in Chromium. There's
no server: the plan is saved in the browser, and in any file that you download.

    stet run --watch    # serves it at http://127.0.0.1:8080 (needs Node 22.15 or later)
    stet test           # the page tests need Chromium
    stet prove
    stet release        # writes the site to site/dist

## Using it

It opens on an invented business park that has two problems. Lay a culvert from Heron pond to the
ditch beside it, and drag the workshop out of the mowing strip, and the plan passes.

- **Proposal** has buildings, paving, ponds, new ditches, fills and culverts. Drag a rectangle, or
  click out any outline. Select a shape to see how it's split, to reshape it or to type its size.
  A connected pond can be grown by just enough to meet a shortfall.
- **Existing site** has the water level areas and what's there today. **New** starts a blank site.
- **Rules** has the board's ratios, bank slopes and strip width, and each area's levels. The numbers
  that it starts with are examples, and aren't any real board's. A number field that refuses an
  entry, here or for a shape, gives its range and how many decimals it takes.
- **Balance sheet** prints the map, the findings and every line of the working.

## The rules

From the brief:

1. Each area balances by itself. One's surplus never meets another's shortfall.
2. A shape on a boundary is split between the areas, with nothing lost or counted twice.
3. A pond earns credit only if it connects to its own area's water.
4. Paving over existing paving adds no demand.
5. No building may stand in a mowing strip.

The brief leaves the rest open, so these are the page's own choices. A board should check them
against its own policy.

- **The sum.** New roofs, new paving and filled water are each owed at their own ratio, as open
  water. Water is drawn at its waterline, and a bank adds length × slope × rise ÷ 2 to it. Storage
  is open water × the area's allowed rise, which only counts up to the top of the banks. Quantities
  are measured to 0.1 m² or 0.1 m. Then debts are rounded up, and credits down.
- **Overlaps.** The top shape counts, and so does the top area. A fill only affects water. Paving or
  a roof over a ditch also fills it. A roof on hard ground adds no demand either, and taking
  paving away earns nothing.
- **Touching.** A point touches whatever is within 2 mm of it, in any direction. A corner that
  close to another becomes one with it, a side is bent through a corner that close to it, and a
  culvert reaches water that close to its end. That closes the hairline gaps that turning a shape
  can leave. What's left is measured as it lies, even the thin wedge where two sides part or cross
  at a small angle.
- **Connecting** means sharing a side, however short, or having a culvert with both ends in water.
  A corner isn't enough, and nor is a way round through another area. A culvert that ends on a
  boundary hasn't crossed it.
- **An area's own water** is all the existing water that's drawn in it. If the plan cuts a body of
  water in two, the smaller part is lost unless it's joined up again. Of two parts that differ by
  less than 0.1 m², the one with more new water joined to it is kept, or else the one with more
  bank.
- **Banks** count where water meets grass, however narrow the grass is, unless the 2 mm rule has
  closed it up. Against paving or a building there's taken to be a wall. The face of a dam makes up
  for lost banks, but never earns credit. Each stretch counts once, for the area that its water is
  in. New banks and Banks lost are within 0.1 m of what's drawn, whichever way the site faces.
- **Mowing strips** run all round a ditch, from the top of its bank. Paving may lie in one. A pond
  there gets advice, and an existing building is only a problem beside a new ditch.
- A plan also fails if it changes ground outside every area, or lays a culvert between two areas.

## What's proved, and what's tested

The site is cut into bands, and those into *patches*, each of which has one area, one cover today and
one in the plan. The balance and the map's colors both come from those patches.

**Proved,** for every input on which the code returns:

- Along a band, the slices leave no gap and don't overlap, and each knows just which outlines it's
  in, given where the sides cross that band.
- A shape's shares add up to the patches under it, rounded to 0.1 m². No area gets two shares, and
  each is within 0.1 m² of the shape's patches in that area.
- Ground is hard today just if its top existing surface is a roof or paving. An area is charged for
  all its patches of new roof and paving on ground that wasn't hard, and for no others.
- An area is credited with all its new water that's connected, and no other. Water is connected only
  by a chain of joins, all in water of that area, back to water that's there today and stays. An area
  that has no such water left gets no credit at all.
- Given the measured quantities, rounding never hides a shortfall, and adds less than 0.6 m² to one.
- Each area's shortfall is among the findings.

**Only tested:**

- The geometry that feeds those proofs: the 2 mm rule, where the bands and crossings fall, joining
  slices into patches, and which patches touch or have a culvert between them. Generated triangles
  are checked against plain clipping, to within 0.09 m².
- Which proposal ends up on top, which part of a dammed ditch is kept, and the amounts of filled
  water, cut-off water and banks. Generated sites are checked against a model that counts squares.
  The banks of slanting and almost level sides are checked against one that walks along the sides.
  Sites have to keep their banks when they're flipped, turned by any angle, or drawn 1 mm out.
- That review.stet hands each step the right answers from the one before.
- The mowing strips, the other findings, the cubic meters, growing a pond, and editing.
- All that the page shows and does. Page tests read back its figures, lists and drawing.

Printing was checked by eye. The site reaches 2 km each way from its origin. An edit to the example
took one frame, and an edit to a plan of 220 overlapping shapes took about a third of a second.

## The code

| In site/src | |
|-|-|
| rules/ | Plain functions, with the claims. review.stet ties the steps together, so start there. |
| state/ | The saved plan and its history, the camera, the tools and the pointer. |
| map/, panels/, sheet.stet | The views. report.stet has the words that they share. |

It uses Stet's look, icons, data_table, gestures, undo, uploads, and the widgets for dialogs, menus,
shortcuts, tabs, toasts and tooltips. These parts were left:

- extra/zoomable, apart from its buttons, since it's for a picture with edges, and its drag always
  pans. Its guide points to extra/gestures for a canvas.
- extra/panes, since the side columns hold forms of a fixed width, and stack on a phone.
- extra/data_table in the side columns, whose short lists of figures have no headers or order to
  choose. The sheet's tables use it.
