// One skill as someone might type it, and what they put after it.
data Typed { skill: Skill, has_thousands_comma: Bool, separator: Separator }

table Separator | text: Str {
  comma         | ","
  space         | " "
  both          | ", "
}

fn Typed.digits(self) -> Text {
  if @has_thousands_comma { @skill.with_commas() } else { "{@skill}" }
}

type Members = List<Typed> where 1 <= it.size <= 6

// Whether a skill has a thousands comma, or two skills look just like one that has.
fn could_be_misread(members: [Typed]) -> Bool {
  for at, member in members {
    if member.has_thousands_comma and member.skill >= 1000 { return true }
    next = members.get(at + 1) else continue
    if member.skill < 10 and member.separator == :comma and 100 <= next.skill <= 999 { return true }
  }

  false
}

test "skills are read as they were meant, and refused only if they could be misread" (
  members: Members,
) {
  text = members.map(member => "{member.digits()}{member.separator.text}").join("")
  meant = members.map(member => member.skill)
  expect parse_skills(text) == if could_be_misread(members) { none } else { some(meant) }
}
