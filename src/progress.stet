// The work that a job has saved, which it keeps when it's evicted.
import ./jobs { Seconds }

// How often a job saves, and how long it takes to pick up from a save.
pub data Saving { saves_every: Seconds, resume_takes: Seconds }
  where saves_every >= 1, resume_takes >= 0

pub type Progress { pub readonly saving: Saving }

pub fn Progress.new(saving: Saving) -> Progress { Progress { saving } }
