// How times, names and other values are written on the page.
import ./rules/design { Design }
import ./rules/party { Ending, Party }
import ./rules/world { Mode, Seconds, day, hour, minute }

// Launch day is day 1.
pub fn day_number(time: Seconds) -> Int { time / day + 1 }

pub fn clock(time: Seconds) -> Text {
  "{(time % day / hour).zero_pad(2)}:{(time % hour / minute).zero_pad(2)}"
}

pub fn day_and_clock(time: Seconds) -> Text { "Day {day_number(time)}, {clock(time)}" }

pub fn duration(length: Seconds) -> Text { "{length / minute}:{(length % minute).zero_pad(2)}" }

pub table ending(how: Ending) -> Text {
  :matched(after) => "Matched after {duration(after)}"
  :gave_up(after) => "Gave up after {duration(after)}"
}

pub fn players(count: Int) -> Text { count.with_noun("player", "players") }

// Use this wherever a mode's name is drawn.
pub fn mode_name(mode: Mode, design: Design) -> Text { isolated(design.name_of(mode)) }

pub fn mode_title(mode: Mode, design: Design) -> Text {
  size = design.team_size(mode)
  "{mode_name(mode, design)} {size}v{size}"
}

// Text that runs from right to left draws the numbers beside it into its own order, unless it's
// between Unicode's isolating marks. They do what <bdi> does, but work in a list's choices too.
fn isolated(name: Str) -> Text {
  if not name.chars.any(can_reorder) { return name }

  // The name's own isolating marks, or the end of a paragraph, would undo these.
  var inside = ""
  for char in name.chars {
    match char {
      '\u{2066}'..='\u{2069}' => {}
      '\n' | '\r' | '\u{1c}'..='\u{1e}' | '\u{85}' | '\u{2029}' => inside.push(' ')
      else => inside.push_char(char)
    }
  }

  "\u{2068}{inside}\u{2069}"
}

// The blocks that Unicode keeps for scripts that run from right to left, and its marks of
// direction.
fn can_reorder(char: Char) -> Bool {
  char is '\u{590}'..='\u{8ff}' | '\u{fb1d}'..='\u{fdff}' | '\u{fe70}'..='\u{fefe}'
    or char is '\u{10800}'..='\u{10fff}' | '\u{1e800}'..='\u{1efff}'
    or char is '\u{200f}' | '\u{202a}'..='\u{202e}' | '\u{2066}'..='\u{2069}'
}

// Joins words as in "Duos, Arena or Siege".
pub fn either(choices: [Text]) -> Text {
  last = choices.last() else return ""
  if choices.size == 1 { last } else { "{choices[..choices.size - 1].join(", ")} or {last}" }
}

const first_halves: List<Text> = [
  "Amber", "Brisk", "Cosmic", "Dusty", "Eager", "Feral", "Glum", "Hasty", "Idle", "Jolly", "Keen",
  "Lunar", "Misty", "Neon", "Odd", "Pixel", "Quiet", "Rusty", "Sleepy", "Tiny", "Umber", "Velvet",
  "Wry", "Young", "Zesty", "Salty", "Frosty", "Mellow", "Turbo",
]

const second_halves: List<Text> = [
  "Otter", "Moth", "Badger", "Comet", "Finch", "Gecko", "Heron", "Ibis", "Jackal", "Koala", "Lynx",
  "Mango", "Newt", "Owl", "Pickle", "Quail", "Raven", "Sloth", "Toast", "Urchin", "Viper", "Waffle",
  "Yak", "Zebra", "Noodle", "Bat", "Fox", "Wombat", "Goblin", "Kettle", "Panda",
]

// The two lists' sizes and 97 have no common factor, so names repeat only after 17,000 parties.
// Each party has five names, and a sixth member borrows one from a party that's hours away.
pub fn player_name(party_id: Int, seat: Int) -> Text {
  number = (party_id + seat / 5 * 8000) * 5 + seat % 5
  first = first_halves[number % first_halves.size]
  "{first}{second_halves[number % second_halves.size]}{number % 97 + 2}"
}

pub fn party_name(party: Party) -> Text {
  leader = player_name(party.id, 0)
  if party.size() == 1 { leader } else { "{leader} +{party.size() - 1}" }
}

expect day_and_clock(day + 3 * hour + 7 * minute + 59) == "Day 2, 03:07"
expect [0, 65, 600].map(duration) == ["0:00", "1:05", "10:00"]
expect [either(["a"]), either(["a", "b"]), either(["a", "b", "c"])] == ["a", "a or b", "a, b or c"]
expect ["Duos", "3 + 3!", "Élite", "ダブルス", "Дуэль"].all(name => isolated(name) == name)
expect player_name(1, 0) == "FeralGecko7"
expect Set.of(List.filled_by(24_000, n => player_name(n / 6, n % 6))).size == 24_000
