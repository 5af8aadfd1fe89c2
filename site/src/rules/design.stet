// The game that a studio describes. A Design that the form would refuse can't be built.
import unicode

import ./party { Headcount }
import ./policy { Widening, loosest_ping, loosest_skill }
import ./world { Mode, most_modes, region_count }

pub const longest_name = 16

pub type ModeName = Text where is_mode_name(it)
pub type Popularity = Int where 1 <= it <= 100
pub type Share = Int where 0 <= it <= 100
pub type Patience = Int where 30 <= it <= 600

pub data ModeDesign { name: ModeName, team_size: Headcount, popularity: Popularity }

pub data Design {
  // In the order that they were entered.
  listed: List<ModeDesign>,
  // Each region's players, relative to the others'. In the code a share is always a region's.
  shares: [Share; region_count],
  // In seconds.
  least_patience: Patience,
  most_patience: Patience,
  // The launch settings.
  open: [Bool; region_count],
  skill: Widening,
  ping: Widening,
}
  where 1 <= listed.size <= most_modes
    and have_different_names(listed)
    and shares.any(share => share > 0)
    and least_patience <= most_patience
    and skill.is_on_sliders(loosest_skill)
    and ping.is_on_sliders(loosest_ping)

pub fn sample_design() -> Design {
  Design {
    listed: [
      ModeDesign { name: "Duos", team_size: 2, popularity: 22 },
      ModeDesign { name: "Arena", team_size: 3, popularity: 42 },
      ModeDesign { name: "Payload", team_size: 4, popularity: 24 },
      ModeDesign { name: "Siege", team_size: 5, popularity: 12 },
    ],
    shares: [18, 33, 9, 26, 8, 6],
    least_patience: 150,
    most_patience: 300,
    open: [true; region_count],
    skill: Widening { start: 150, per_minute: 150, most: 600 },
    ping: Widening { start: 60, per_minute: 60, most: 200 },
  }
}

fn is_mode_name(name: Str) -> Bool {
  unicode.trim(name) == name and 1 <= unicode.grapheme_count(name) <= longest_name
}

fn have_different_names(modes: [ModeDesign]) -> Bool {
  Set.of(modes.map(mode => unicode.name_key(mode.name))).size == modes.size
}

pub fn Design.has(self, mode: Mode) -> Bool { Int(mode) < @listed.size }

pub fn Design.modes(self) -> List<Mode> {
  claim every mode: Mode { result.has(mode) == @has(mode) }

  Mode.all.filter(mode => @has(mode))
}

pub fn Design.name_of(self, mode: Mode) -> Text { @listed[Int(mode)].name }

pub fn Design.team_size(self, mode: Mode) -> Headcount { @listed[Int(mode)].team_size }

pub fn Design.largest_team(self) -> Int {
  @listed.map(mode => mode.team_size).max() else panic("a game has a mode")
}

pub fn Design.most_popular(self) -> Mode {
  @modes().max_by(mode => @listed[Int(mode)].popularity) else panic("a game has a mode")
}

expect ["a", "Capture & Hold", "a".repeat(16), "ダブルス".repeat(4), "e\u{301}".repeat(16)].all(
  is_mode_name
)

expect not ["", " ", " a", "a\u{3000}", "a".repeat(17)].any(is_mode_name)
