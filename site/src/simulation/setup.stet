// All that a simulation starts from, which is all that "New simulation" asks for.
import bytes { Bytes }

import ../rules/design { Design, sample_design }
import ./audience { Audience }

pub data Setup { audience: Audience, design: Design }

// Links that have been sent hold these bytes, so saved/ keeps a record of the type.
pub Setup is Bytes

pub fn sample_setup() -> Setup { Setup { audience: Audience {}, design: sample_design() } }
