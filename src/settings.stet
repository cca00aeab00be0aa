// What the user asks of every run.

// `refinement` divides every limit on the size of a step.
pub data Settings { until: Duration = 24h, refinement: Refinement = 1 }

pub const max_refinement = 100

pub type Refinement = Int where 1 <= it <= max_refinement
