// The plan that's open, and all that follows from it.
import ../rules/example
import ../rules/findings
import ../rules/review { Review }

pub var plan = example.business_park()

pub live review = Review.of(@plan)
pub live found = findings.list(@plan, @review)
