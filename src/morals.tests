// What every moral needs, and which one he admits after a change. The tests of what each conduct
// and outcome adds are in provisos.tests.
import ./dealings { Kind, Move }
import ./helpers { fables_in, hero_of }
import ./plots { Mishap, Plot, Role }
import ./samples {
  AnyTale, assorted_tales, fox_and_crow, lion_and_mouse, sheep_and_protector, sly_guest,
}

test "the old fables prove their morals" {
  expect hero_of(fox_and_crow(), :heed_flattery, :lose_food) == 1
  expect hero_of(lion_and_mouse(), :show_mercy, :find_help) == 0
  expect hero_of(sheep_and_protector(), :demand_protector, :lose_freedom) == 0
}

test "the outcome has to come to the one who behaved that way" {
  expect hero_of(fox_and_crow(), :flatter, :lose_food) is none
  expect hero_of(fox_and_crow(), :flatter, :eat_well) == 0
}

test "an outcome that would have come anyway proves nothing" {
  // The flood takes the Crow's food whether or not she sings.
  flooded = Plot { ..fox_and_crow(), mishap: Mishap { kind: :flood, victim: 1 } }
  expect Outcome.go_hungry.judge(Tale(flooded), 1, 1) == :yes
  expect hero_of(flooded, :heed_flattery, :go_hungry) is none
  expect hero_of(fox_and_crow(), :heed_flattery, :go_hungry) == 1

  // A kind Mouse frees the Lion whether or not he has spared her.
  var forgiving = lion_and_mouse()
  forgiving.roles[1].nature = :kind
  expect Outcome.find_help.judge(Tale(forgiving), 0, 1) == :yes
  expect hero_of(forgiving, :show_mercy, :find_help) is none
}

test "a moral goes to the hero's nearer fault" {
  // The Wolf robs the Sheep, and so has enough for the Lion to lure him into a net for.
  plot = Plot {
    roles: [
      Role { species: :wolf, nature: :fierce },
      Role { species: :lion, nature: :proud },
      Role { species: :sheep, nature: :timid, start: :well_stocked },
    ],
  }

  tale = Tale(plot)
  expect Outcome.lose_freedom.judge(tale, 0, 0) == :yes
  expect Outcome.lose_freedom.judge(tale.replayed(0, Bar { seat: 0, conduct: :bully }), 0, 0) == :no
  expect hero_of(plot, :bully, :lose_freedom) is none
  expect hero_of(plot, :grasp, :lose_freedom) == 0
}

test "the nearer fault counts even if it's the same deal over again" {
  // The Sheep gives in to the Wolf. After the storm she stands up to him, and so he prowls.
  plot = Plot {
    roles: [
      Role { species: :lion, nature: :proud },
      Role { species: :sheep, nature: :idle, start: :well_stocked },
      Role { species: :wolf, nature: :fierce, start: :hungry },
    ],
    has_basket: true,
    mishap: Mishap { kind: :storm, victim: 0 },
  }

  tale = Tale(plot)
  expect tale.steps[7].act() == tale.steps[1].act()?.opposite()
  expect Outcome.live_in_fear.judge(tale, 1, 1) == :yes
  expect hero_of(plot, :give_in, :live_in_fear) is none
  expect hero_of(plot, :stand_firm, :live_in_fear) == 1
}

test "a replay leaves no question unanswered, and no moral hangs beside its opposite" (
  any_tale: AnyTale,
) {
  tale = any_tale.tale()
  fables = fables_in(tale, _ => true)
  for fable in fables {
    replay = fable.counterfactual()
    for index, step in replay.steps {
      if step.act()?.sequel() is some(question) {
        expect replay.steps.get(index + 1)?.act()?.deal == question.deal
      }
    }

    outcomes = fables.filter(other => other.at == fable.at).map(other => other.moral.outcome)
    for (good, bad) in [
      (Outcome.keep_freedom, Outcome.lose_freedom),
      (:go_free, :lose_freedom),
      (:keep_goods, :lose_food),
      (:keep_goods, :lose_home),
      (:eat_well, :go_hungry),
      (:find_home, :left_in_cold),
      (:live_in_safety, :live_in_fear),
    ] {
      expect not (outcomes.has(good) and outcomes.has(bad))
    }
  }
}

test "a storm doesn't follow a guest to his host's home" {
  plot = Plot {
    roles: [
      Role { species: :lion, nature: :kind, start: :homeless },
      Role { species: :mouse, nature: :kind },
    ],
    mishap: Mishap { kind: :storm, victim: each(0, 1) },
  }

  expect hero_of(plot, :take_in, :lose_home) is none
}

test "a sly guest takes a kind host's home" {
  expect hero_of(sly_guest(), :take_in, :lose_home) == 1
}

// A homeless Crow would ask a kind Mouse for shelter. She's made to do this in its place.
fn crow_made_to(kind: Kind, move: Move) -> Tale {
  tale = Tale(Plot {
    roles: [
      Role { species: :crow, nature: :vain, start: :homeless },
      Role { species: :mouse, nature: :kind },
    ],
  })

  choice = tale.alternatives(0)
      .first_where(each => each.act.deal.kind == kind and each.act.move == move)
    else panic("a listener can insist on that")
  tale.insisting(0, choice)
}

test "what a listener insists on isn't blamed for the lack of what he ruled out" {
  // Her lie comes to nothing. She's cold because she doesn't ask, as she is if she only holds back.
  lying = crow_made_to(:lure, :propose)
  expect lying.steps[1].act()?.move == :refuse and lying.end.lots[0].has(:cold)
  expect attach(lying, Moral { conduct: :lie, outcome: :left_in_cold })?.hero is none

  silent = crow_made_to(:ask_shelter, :hold_back)
  expect attach(silent, Moral { conduct: :think_twice, outcome: :left_in_cold })?.hero == 0
}

test "he admits a moral whenever there is one, and the ordered one if he can" (
  any_tale: AnyTale,
  changed: u8,
) {
  tale = any_tale.tale()
  morals = fables_in(tale, _ => true).map(fable => fable.moral)
  unsupported = Moral { conduct: :sell_service, outcome: :keep_freedom }
  admitted = admit(tale, unsupported, Int(changed), none)
  expect (admitted is none) == morals.is_empty()
  if morals.last() is some(ordered) {
    expect admit(tale, ordered, Int(changed), none)?.moral == ordered
  }
}

// Which of a story's fables, in the order of their steps, NOTES.md says that he admits.
fn expected_admission(fables: [Fable], ordered: Moral, changed: Size, star: Species) -> Fable? {
  kept = fables.filter(fable => fable.moral == ordered)
  anyones = if kept.is_empty() { copy fables } else { kept }
  stars = anyones.filter(fable => fable.tale.plot.roles[fable.hero].species == star)
  preferred = if stars.is_empty() { anyones } else { stars }
  preferred
    .filter(fable => not preferred.any(other => other.moral == fable.moral and other.at > fable.at))
    .min_by(fable => (fable.at != changed, Int(fable.moral.outcome), Int(fable.moral.conduct)))
}

test "he prefers the ordered moral, then one about the star, then one about the change" {
  var has_met_two_heroes = false
  for tale in assorted_tales().first_items(40) {
    fables = fables_in(tale, _ => true)
    first = fables.first() else continue
    if fables.any(other => other.moral == first.moral and other.hero != first.hero) {
      has_met_two_heroes = true
    }

    for ordered in [first.moral, Moral { conduct: :sell_service, outcome: :keep_freedom }] {
      for role in tale.plot.roles {
        expect admit(tale, ordered, first.at, role.species)
          == expected_admission(fables, ordered, first.at, role.species)
      }
    }
  }

  expect has_met_two_heroes
}
