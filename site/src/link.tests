import ./draft { Draft }
import ./rules/crowds { any_design }
import ./simulation/audience { Audience }
import ./simulation/setup { sample_setup }

// A link that's been sent has to go on working, so don't write this one again.
const sample_link = "gv4-BLSHlxcjGl19uKrpuSPB1OZGAQEBAQEBg_RhFMhh2hiWGJYZWAIZLAEYlkYSIQkaCAakA98wAVM2wEREdW9zFgJFQXJlbmEYKgNHUGF5bG9hZBgYBEVTaWVnZQwFg_RhFMhh2hg8GDwYyITtK7xOW3fp7BQYHhlg6gE.93d428b9"

expect read(sample_link) == sample_setup()

test "any game's link reads back, and is refused wherever it's cut" (
  audience: Audience,
  seed: u32,
) {
  setup = Setup { audience, design: any_design(seed) }
  text = write(setup)
  expect read(text) == setup
  for size in 0..text.size { expect read(text.first_bytes(size)) is none }
}

test "a link with any character changed, lost or added is refused" {
  for at in 0..sample_link.size {
    (before, after) = (sample_link[..at], sample_link[at + 1..])
    for typo in ["", "A", "b", "7", "-", ".", "AA"] {
      text = "{before}{typo}{after}"
      expect (read(text) is none) == (text != sample_link)
    }
  }
}

// These have the right checksum, as if another program had written them.
test "a link is refused if the form would refuse any of its values" {
  values = bytes.encode(sample_setup())
  for name in ["ARENA", " Raid", "     "] {
    expect read(sealed(values.replace("Siege", name))) is none
  }

  var accepted = 0
  for at in 0..values.size {
    for byte in [0, 1, 5, 6, 7, 8, 23, 29, 100, 101, 155, 250] {
      var altered = copy values
      altered[at] = u8(byte)
      setup = read(sealed(altered)) else continue
      expect Draft(setup).setup() == setup
      accepted += 1
    }
  }

  expect accepted > 100
}
