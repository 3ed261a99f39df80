// All that follows from a plan: its review, its findings and its verdict. review.stet measures and
// balances each area, findings.stet applies the rules, and promises.stet says what a pass ensures.
import ./findings { Finding }
import ./plan { Plan }
import ./promises
import ./review { Review }

pub type Verdict = problems(count: Int) | nothing_proposed | passes

pub data Assessment { review: Review, found: List<Finding>, verdict: Verdict }

pub fn Assessment.of(plan: Plan) -> Assessment {
  claim identical(result.review, Review.of(plan))
  claim result.found == findings.list(plan, result.review)

  // A plan fails just if it breaks a rule. Otherwise it passes, once it proposes something.
  spec is_broken = findings.breaks_a_rule(plan, result.review)
  claim (result.verdict is :problems(_)) == is_broken
  claim (result.verdict == :passes)
    == (not is_broken and plan.shapes.any(shape => shape.kind.is_proposed))

  // What an officer can rely on in a plan that passes.
  claim if result.verdict == :passes { promises.keeps_its_storage(plan, result.review) }
  claim if result.verdict == :passes { promises.leaves_the_strips_clear(plan, result.review) }
  claim if result.verdict == :passes { promises.keeps_levels_apart(plan, result.review) }

  reviewed = Review.of(plan)
  found = findings.list(plan, reviewed)
  proof promises.levels_only_meet_against_a_rule(plan, reviewed)
  verdict = Verdict.of(plan, found)
  prove if verdict == :passes {
    every account in reviewed.accounts { account.balance.shortfall() == 0 }
  }

  Assessment { review: reviewed, found, verdict }
}

fn Verdict.of(plan: Plan, found: [Finding]) -> Verdict {
  spec problem_count = found.count(finding => {
    finding is :short(_, _)
      | :strip_blocked(_)
      | :outside_areas(_, _)
      | :culvert_between_areas(_)
      | :culvert_outside_areas(_)
      | :levels_meet(_)
  })

  claim if result is :problems(count) { count == problem_count } else { problem_count == 0 }
  claim (result is :problems(_)) == findings.has_problem(found)
  claim (result == :passes)
    == (not findings.has_problem(found) and plan.shapes.any(shape => shape.kind.is_proposed))

  problems = found.count(finding => finding.is_problem())
  if problems > 0 { return :problems(problems) }

  if plan.proposals().is_empty() { :nothing_proposed } else { :passes }
}
