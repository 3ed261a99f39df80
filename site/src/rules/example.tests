import ./findings
import ./review { Review }

test "the example has the two problems that it's meant to show" {
  park = business_park()
  problems = findings.list(park, Review.of(park)).filter(finding => finding.is_problem())
  expect problems.map(problem => park.shape(problem.subject())?.name else "")
    == ["Middenpolder", "Workshop"]
}

test "a blank site has nothing to report" {
  expect findings.list(blank_site(), Review.of(blank_site())).is_empty()
}
