// How a strain becomes a stress, and the rules on stresses: the strength, the gate and Goodman's.
part proofs/method

import ./curve { Curve }
import ./record { Strain }

// No material is outside this range, and a modulus that's given in MPa by mistake is.
pub type Modulus = F64 where 0.001 <= it <= 2000.0, "has to be from 0.001 to 2000 GPa"
pub type Strength = F64 where it.is_finite() and it > 0.0, "has to be a number above 0"
pub type Offset = F64 where -10_000.0 <= it <= 10_000.0, "has to be from -10,000 to 10,000 MPa"

// The modulus is in GPa. Stresses are in MPa, here and everywhere else.
pub data Method {
  curve: Curve,
  modulus: Modulus,
  offset: Offset = 0.0,  // the stress that was there when the gauge was zeroed
  ultimate: Strength? = none,
  gate: F64 = 0.0,
}

// The stress in the part when the gauge reads this strain.
pub fn Method.stress(self, strain: Int) -> F64 { @stress_change(strain) + @offset }

// Hooke's law, for a strain in the record's units. A microstrain at 1 GPa is 0.001 MPa.
pub fn Method.stress_change(self, strain: Int) -> F64 {
  F64(strain) * @modulus / F64(1000 * record.microstrain)
}

// Rounding can leave a stress that's exactly at a threshold a few bits under it, as 3000
// microstrain at 70.1 GPa is under 210.3 MPa. So one that's this close, as a fraction, counts as
// being there.
const rounding = 1e-15

fn less_rounding(threshold: F64) -> F64 { (1.0 - rounding) * threshold }

// An offset may cancel most of the gauge's stress and leave all of its rounding, so the allowance
// grows with the offset too.
pub fn Method.reaches_ultimate(self, strain: Int) -> Bool {
  claim if @ultimate is some(ultimate) and @stress(strain) >= ultimate { result }

  @ultimate is some(ultimate)
    and @stress(strain) >= less_rounding(ultimate) - rounding * @offset.abs()
}

pub fn Method.is_under_gate(self, range: F64) -> Bool { range < less_rounding(@gate) }

// The range about a mean of zero that does the same damage, by Goodman's rule. Compression earns no
// credit. It's none if the mean alone would break the part.
pub fn Method.equivalent_range(self, range: F64, mean: F64) -> F64? {
  claim (result is none) == (@ultimate is some(ultimate) and mean >= ultimate)

  ultimate = @ultimate else return range
  if mean >= ultimate { none } else { range / (1.0 - max(mean, 0.0) / ultimate) }
}

// Goodman's rule never makes a swing smaller, or puts it below a smaller one about the same mean.
// This leaves out a mean within a millionth of the ultimate strength, where the prover can't rule
// out dividing by zero.
pub proof fn larger_swing_stays_larger(method: Method, smaller: F64, larger: F64, mean: F64) {
  require 0.0 < smaller <= larger <= 1e7
  require method.ultimate is some(ultimate)
    and 1.0 <= ultimate <= 1e7
    and -1e7 <= mean <= 0.999999 * ultimate

  claim method.equivalent_range(smaller, mean) is some(low)
    and method.equivalent_range(larger, mean) is some(high)
    and smaller <= low <= high

  if method.ultimate is some(strength) {
    spec margin = 1.0 - max(mean, 0.0) / strength
    prove mean < strength
    prove smaller / margin <= larger / margin
  }
}
