// How a Setup is written in the page's address. A dot and a checksum end it, so that a link that's
// been cut short or garbled isn't taken for another game.
import bytes
import codec
import fnv

import ./simulation/setup { Setup }

pub fn write(setup: Setup) -> Text { sealed(bytes.encode(setup)) }

// Decoding refuses any value that breaks its type's `where`, and those are the form's rules.
pub fn read(text: Str) -> Setup? {
  (body, _) = text.cut('.')
  values = try codec.from_base64_exact(body, codec.base64_url_safe)
  if sealed(values) != text { return none }
  bytes.try_decode<Setup>(values)
}

fn sealed(values: [u8]) -> Text {
  "{codec.base64_with(values, codec.base64_url_safe)}.{fnv.hash_32(values).hex(8)}"
}

pub proof fn a_link_gives_the_game_that_was_entered(setup: Setup) {
  claim read(write(setup)) == setup
}

pub proof fn a_link_that_is_cut_short_is_refused(setup: Setup, kept: Str) {
  require write(setup).starts_with(kept) and kept.size < write(setup).size
  claim read(kept) is none
}
