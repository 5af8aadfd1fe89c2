import ./rules/crowds { any_design }
import ./simulation/setup { sample_setup }

test "a form that's left as it opened gives just what it opened with" (
  audience: Audience,
  seed: u32,
) {
  setup = Setup { audience, design: any_design(seed) }
  expect Draft(setup).setup() == setup
}

fn widening_problems(typed: WideningDraft, loosest: Widening) -> List<Text?> {
  [
    limit_problem("", typed.start, loosest.start),
    limit_problem("", typed.per_minute, loosest.per_minute),
    limit_problem("", typed.most, loosest.most),
  ]
}

fn has_a_problem(typed: Draft) -> Bool {
  var problems = typed.region_shares.map(share_problem)
  for mode in typed.modes {
    problems.push(typed.name_problem(mode))
    problems.append([team_size_problem(mode.team_size), popularity_problem(mode.popularity)])
  }

  problems.append([
    typed.region_shares_problem(), typed.least_patience_problem(), typed.most_patience_problem(),
  ])
  problems.append(
    widening_problems(typed.skill, loosest_skill) + widening_problems(typed.ping, loosest_ping)
  )
  problems.any(problem => problem is not none)
}

// Each field has the lowest and highest numbers that README.md allows it, and its step. The
// sample's patience is 150 to 300.
test "a number is taken just when it's in range, and otherwise something says what's wrong" {
  number = each(
    -10,
    -1,
    0,
    1,
    6,
    7,
    10,
    15,
    29,
    30,
    100,
    101,
    149,
    150,
    200,
    210,
    300,
    301,
    400,
    410,
    600,
    601,
    1000,
    1010,
    2000,
    2010,
    3010,
  )
  var typed = Draft(sample_setup())
  (lowest, highest, step) = match each(0..11) {
    0 => {
      typed.modes[1].team_size = number
      (1, 6, 1)
    }
    1 => {
      typed.modes[3].popularity = number
      (1, 100, 1)
    }
    2 => {
      typed.region_shares[5] = number
      (0, 100, 1)
    }
    3 => {
      typed.least_patience = number
      (30, 300, 1)
    }
    4 => {
      typed.most_patience = number
      (150, 600, 1)
    }
    5 => {
      typed.skill.start = number
      (0, 1000, 10)
    }
    6 => {
      typed.skill.per_minute = number
      (0, 1000, 10)
    }
    7 => {
      typed.skill.most = number
      (0, 2000, 10)
    }
    8 => {
      typed.ping.start = number
      (0, 400, 10)
    }
    9 => {
      typed.ping.per_minute = number
      (0, 200, 10)
    }
    else => {
      typed.ping.most = number
      (0, 400, 10)
    }
  }

  is_allowed = lowest <= number <= highest and number % step == 0
  expect (typed.setup() is not none) == is_allowed and has_a_problem(typed) != is_allowed
}

fn names_taken(first: Str, second: Str) -> List<Text>? {
  var typed = Draft(sample_setup())
  typed.modes[0].name = first
  typed.modes[2].name = second
  expect has_a_problem(typed) == (typed.setup() is none)
  listed = (try typed.setup()).design.listed
  [listed[0].name, listed[2].name]
}

test names_taken {
  " Duel\u{3000}", "Duel 2"   => ["Duel", "Duel 2"]
  "  Sixteen  letters ", "é"  => ["Sixteen  letters", "é"]
  "Duel", " duel "            => none
  "ÉLITE", "e\u{301}lite"     => none
  "Duel", " \u{a0} "          => none
  "Duel", "Seventeen letters" => none
}

test "whatever names are typed, the form either takes them or says what's wrong" (
  first: Text,
  second: Text,
) {
  _ = names_taken(first, second)
}
