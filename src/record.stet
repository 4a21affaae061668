// A strain record: what the gauge read, and when.

// Microseconds on the record's clock. The range holds every timestamp up to the year 9999.
pub type Time = Int where -300_000_000_000_000_000 <= it <= 300_000_000_000_000_000

// Millionths of a microstrain, so that counting compares and adds exactly. The range is 100% strain
// either way.
pub type Strain = Int where -1_000_000_000_000 <= it <= 1_000_000_000_000

pub data Sample { time: Time, strain: Strain }
