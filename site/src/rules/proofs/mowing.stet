// What the proofs about mowing strips say of pieces, on their way to the claims on patches.
part of mowing

spec fn stands_for(piece: Piece, patch: Patch, plan: Plan) -> Bool {
  is_new = if patch.ground.after == :ditch {
    patch.ground.before != :ditch
  } else {
    patch.ground.changed_by is not none
  }

  gives_cover(piece.shape, patch)
    and piece.is_new == is_new
    and piece.sides == geometry.sides(patch.corners())
    and piece.slope == slope_of(plan, patch.ground)
    and piece.bank_height == height_in(plan, patch.ground.area)
}

spec fn room(obstacle: Piece, ditch: Piece) -> Int {
  max(0, shortest_line(obstacle.sides, ditch.sides).millimeters() - ditch.bank_toward(obstacle))
}

spec fn blocks(obstacle: Piece, ditch: Piece, strip: Int) -> Bool {
  (obstacle.is_new or ditch.is_new) and room(obstacle, ditch) < strip
}

spec fn is_real(found: Obstruction, obstacles: [Piece], ditches: [Piece], strip: Int) -> Bool {
  found.clear_width < strip and any obstacle in obstacles {
    any ditch in ditches {
      blocks(obstacle, ditch, strip)
        and found.obstacle == obstacle.shape
        and found.ditch == ditch.shape
        and found.clear_width == room(obstacle, ditch)
    }
  }
}

spec fn is_noted(
  obstacle: Piece,
  ditch: Piece,
  strip: Int,
  narrowest: Map<(Int, Int), Obstruction>,
) -> Bool {
  (narrowest.get((obstacle.shape, ditch.shape))?.clear_width else strip) <= room(obstacle, ditch)
    or not blocks(obstacle, ditch, strip)
}

spec fn line_to(side: Segment, corner: Point) -> Segment {
  Segment { from: corner, to: side.point_nearest(corner) }
}

spec fn runs_from_corner(line: Segment, own: [Segment], other: [Segment]) -> Bool {
  any start in own {
    any side in other { line == line_to(side, start.from) }
  }
}

// Comparing the bounds first saves time, and never skips a pair that's too close.
proof fn far_apart(obstacle: Piece, ditch: Piece, reach: Int) {
  require not obstacle.bounds.is_within(reach, ditch.bounds)
  claim shortest_line(obstacle.sides, ditch.sides).millimeters() > reach
}

// Like `has_strip`, given the ponds that were found in a ditch's strip.
spec fn is_mown(survey: Survey, ponds: [Obstruction], patch: Int) -> Bool {
  survey.patches.get(patch)?.ground.after == :ditch or any source, pond in survey.patches {
    is_obstacle(pond.ground, :new_pond)
      and ponds.any(it => pond.ground.changed_by == it.obstacle)
      and flow.are_linked(patch, source, pond_links(survey))
  }
}
