// The two types that nearly every module needs.

// A cooperative, by its position in the scenario.
pub type Coop = distinct Int

// A length of simulated time, or a moment counted from the start of the run.
pub type Seconds = Int
