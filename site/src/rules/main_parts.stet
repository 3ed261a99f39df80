// Which part of a dammed ditch is kept. If the plan cuts a body of today's water in two, the part
// that keeps the most of it is the main one, and the other has to be joined up again to count.
import ./bodies
import ./flow { Link }
import ./survey { Patch, Survey }
import ./takeoff { Takeoff }

// Says for each patch whether it's in the main part of its body.
pub fn find(survey: Survey, is_small: [Bool], old_links: [Link], new_links: [Link]) -> List<Bool> {
  claim result.size == survey.patches.size
  claim every i, patch in survey.patches {
    if patch.ground.is_kept_water() { has_main_part(i, result, survey.patches, old_links) }
  }

  patches = survey.patches
  var is_main = List.filled(patches.size, false)
  all_bodies = flow.groups(bodies.wet_today(patches), patches.size, old_links)
  for at, body in all_bodies {
    invariant is_main.size == patches.size
    invariant every done in all_bodies[..at] {
      every i in done {
        if patches[i].ground.is_kept_water() { has_main_part(i, is_main, patches, old_links) }
      }
    }

    kept = body.filter(i => patches[i].ground.is_kept_water())
    parts = flow.groups(kept, patches.size, new_links)
    main = main_part(parts, survey, is_small, new_links) else continue
    spec before = is_main
    for marked, i in main {
      invariant is_main.size == patches.size
        and every j in 0..patches.size { is_main[j] == (before[j] or main[..marked].has(j)) }

      is_main[i] = true
    }

    prove is_main[main[0]] and body.has(main[0]) and patches[main[0]].ground.is_kept_water()
  }

  is_main
}

// Whether some of the body of water that this patch belongs to today stays, and is marked as main.
spec fn has_main_part(i: Int, is_main: [Bool], patches: [Patch], old_links: [Link]) -> Bool {
  any j, patch in patches {
    is_main.get(j) == true and patch.ground.is_kept_water() and flow.are_linked(i, j, old_links)
  }
}

// Parts that are less than 0.1 m² apart in size are told apart by the water and the banks that each
// would keep connected. Their order can't decide, since that depends on which way the site faces.
fn main_part(parts: [List<Size>], survey: Survey, is_small: [Bool], links: [Link]) -> List<Size>? {
  // No part is larger than the one that's kept, by 0.1 m² or more.
  claim if result is some(main) {
    parts.has(main) and every part in parts {
      bodies.size_of(part, survey) < bodies.size_of(main, survey) + 100_000
    }
  } else {
    parts.is_empty()
  }

  most = try parts.map(part => bodies.size_of(part, survey)).max()
  largest = parts.filter(part => most - bodies.size_of(part, survey) < 100_000)
  if largest is [only] { return only }

  largest.max_by(part => {
    measured = measured_from(part, survey, is_small, links)
    (
      measured.dug.units,
      measured.banks_dug.units + measured.banks_without_room.units,
      -measured.banks_lost.units,
      -measured.cut_off.units,
      measured.banks_dug.units,
    )
  })
}

// What the part's area would measure, if the part were all the water of its own that it had.
fn measured_from(part: [Size], survey: Survey, is_small: [Bool], links: [Link]) -> Takeoff {
  require every link in links {
    link.a < survey.patches.size and link.b < survey.patches.size
  }

  area = survey.patches[part[0]].ground.area else return Takeoff {}
  steps = flow.spread(List.filled_by(survey.patches.size, i => i == part[0]), links)
  plots = takeoff.plots_of(survey.patches, steps.map(count => count is not none), is_small)
  Takeoff.of(plots, survey.contacts, area)
}
