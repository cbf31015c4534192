const many_spins = 1000

// A record that has a thread spin at its next wait, and not take that for a sign of a crowd.
pub fn eager() -> Patience { Patience { credit: most_credit, clean_spins: many_spins } }

// Whether a record that was eager has since been through a spin that wasn't canceled.
pub fn has_spun(record: Patience) -> Bool { record.clean_spins != many_spins }
