import ./samples { fox_and_crow, lion_and_mouse, sheep_and_protector }

fn befell(tale: Tale, hero: Seat) -> List<Outcome> {
  Outcome.all.filter(outcome => outcome.judge(tale, hero, 0) is :yes)
}

test "what became of the fox and the crow" {
  tale = Tale(fox_and_crow())
  expect befell(tale, 0) == [:keep_freedom, :keep_goods, :eat_well, :make_enemy]
  expect befell(tale, 1) == [:lose_food, :keep_freedom, :go_hungry, :cheated]
}

test "what became of the lion and the mouse" {
  tale = Tale(lion_and_mouse())
  expect befell(tale, 0) == [:find_help, :go_free, :keep_goods, :win_friend]
  expect befell(tale, 1) == [:find_help, :go_free, :keep_goods, :win_friend]
}

test "a protector who keeps you for a servant is no help" {
  expect befell(Tale(sheep_and_protector()), 0) == [:lose_freedom, :forsaken, :keep_goods, :cheated]
}

test "one who was never in trouble has neither found help nor gone without it" {
  tale = Tale(sheep_and_protector())
  expect Outcome.find_help.judge(tale, 2, 0) == :moot
  expect Outcome.find_help.judge(tale, 0, 0) == :no
  expect Outcome.lose_freedom.judge(tale, 0, 3) == :moot
}
