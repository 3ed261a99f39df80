// Works out how large a pond has to be to meet its area's shortfall.
import ./edits
import ./geometry { Bounds }
import ./plan { Plan, Shape }
import ./review { Account, Review }
import ./split
import ./takeoff

// Scales are in thousandths. A pond is grown to at most 16 times its width.
const as_drawn = 1000
const largest = 16 * as_drawn
const first_step = 50

// An area that's short, and in which this pond already earns credit.
pub fn area_to_help(pond: Shape, review: Review) -> Account? {
  if pond.kind != :pond { return none }

  review.accounts.first_where(account => {
    account.balance.shortfall() > 0 and earns_credit(pond.id, review, account.area.id)
  })
}

fn earns_credit(pond: Int, review: Review, area: Int) -> Bool {
  takeoff.measure(review.plots_changed_by(pond), area, :dug) > 0
}

// Grows the pond about its middle until the area balances. It's none if that would cut the pond
// off, dig up a roof or paving, or take it out of the areas that it's in.
pub fn grown_to_balance(plan: Plan, pond: Shape, area: Int) -> Shape? {
  var too_small = as_drawn, enough = largest
  while enough - too_small > 1 {
    // Small steps come first, since a much larger pond may reach other water, or none.
    middle = min((too_small + enough) / 2, 2 * too_small - as_drawn + first_step)
    tried = review_with(plan, scaled(pond, middle))

    // A bent pond moves away from its middle as it grows, and has gone too far once it's cut off.
    if is_balanced(tried, area) or not earns_credit(pond.id, tried, area) {
      enough = middle
    } else {
      too_small = middle
    }
  }

  grown = scaled(pond, enough)
  (before, after) = (Review.of(plan), review_with(plan, grown))
  areas = split.shares(before.survey.patches, pond.id).filter_map(share => share.area)
  has_room = ground_taken(pond.id, areas, after) <= ground_taken(pond.id, areas, before)
  if has_room and is_balanced(after, area) { grown } else { none }
}

fn scaled(pond: Shape, scale: Int) -> Shape {
  bounds = Bounds.around(pond.corners)
  width = min(bounds.width() * scale / as_drawn, 2 * geometry.site_limit)
  height = min(bounds.height() * scale / as_drawn, 2 * geometry.site_limit)
  shifted = edits.moved(pond, (bounds.width() - width) / 2, (bounds.height() - height) / 2)
  edits.resized(shifted, width, height)
}

fn review_with(plan: Plan, pond: Shape) -> Review { Review.of(edits.with_shape(plan, pond)) }

fn is_balanced(review: Review, area: Int) -> Bool { review.account(area)?.balance.shortfall() == 0 }

// How much of the pond lies where there's no room for it.
fn ground_taken(pond: Int, areas: [Int], review: Review) -> takeoff.Amount {
  takeoff.square_meters(review.survey.patches.sum(patch => {
    is_taken = not areas.any(area => patch.ground.area == area)
      or patch.layers.any(layer => layer.kind.cover is :roof | :paving)
    if is_taken and patch.is_under(pond) { patch.size } else { 0 }
  }))
}
