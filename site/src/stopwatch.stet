// Long work is spread over frames, so that the page keeps answering. This times it, and is a port
// so that a test, whose clock stands still while code runs, can make a game seem heavy.
pub port Stopwatch {
  milliseconds() -> Int
}

pub data RealStopwatch {}

pub RealStopwatch is Stopwatch {
  fn milliseconds(self) -> Int { Clock.monotonic_micros() / 1000 }
}

const work_per_frame = 80

// When work that begins now has to stop, and let the page be drawn.
pub fn frame_deadline() -> Int { Stopwatch.milliseconds() + work_per_frame }

pub fn has_passed(deadline: Int) -> Bool { Stopwatch.milliseconds() >= deadline }
