// All that a simulation starts from, which is all that "New simulation" asks for.
import ../rules/design { Design, sample_game }
import ./audience { Audience }

pub data Setup { audience: Audience, design: Design }

pub fn sample_setup() -> Setup { Setup { audience: Audience {}, design: sample_game() } }
