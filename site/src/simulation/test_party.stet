// A party that the developer makes up, to reproduce a complaint or try a hard case.
import ../rules/party { Party, Player, Skill }
import ../rules/world { Mode, Region, Seconds, largest_team }
import ./audience { pings_from }

pub type LocalPing = Int where 1 <= it <= 500

// Reads one skill for each member, as in "1500, 1620".
pub fn parse_skills(text: Str) -> List<Skill>? {
  if has_thousands_comma(text) { return none }
  var skills = List<Skill>()
  spaced = text.replace(",", " ")
  for word in spaced.words() { skills.push(try Skill.of(try word.to_int())) }
  if 1 <= skills.size <= largest_team { skills } else { none }
}

const digits = ascii_set("0123456789")

// Whether a comma has one digit before it and three after. "1,500" could be one skill or two.
pub fn has_thousands_comma(text: Str) -> Bool {
  var digits_before = 0
  for at, byte in text.bytes {
    if byte == ',' and digits_before == 1 {
      digits_after = text.bytes.skip(at + 1, digits) - (at + 1)
      if digits_after == 3 { return true }
    }

    digits_before = if digits.has(byte) { digits_before + 1 } else { 0 }
  }

  false
}

pub fn build(
  skills: [Skill],
  home: Region,
  modes: [Mode],
  local_ping: LocalPing,
  patience: Seconds,
) -> Party {
  require 1 <= skills.size <= largest_team

  members = skills.map(skill => Player { skill, pings: pings_from(home, local_ping), modes })
  Party { id: 0, home, members, joined_at: 0, patience }
}

expect parse_skills(" 1500,1620  0, 3000,") == [1500, 1620, 0, 3000]
expect ["", " , ", "3001", "-1", "15x", "1 2 3 4 5 6 7"].all(text => parse_skills(text) is none)
expect ["1,000", "0,050", "+1,500", "1,2,300", "900,1,500,", "1,500;"].all(has_thousands_comma)
expect not ["1,50", "1,1500", "11,500", "1 ,500", "1,,500", ",500", "1,"].any(has_thousands_comma)
