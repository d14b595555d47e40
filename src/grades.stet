// The three grades of surveyor, and how the job differs for each.

pub type Grade = apprentice | journeyman | master
