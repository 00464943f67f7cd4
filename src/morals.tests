import ./animals { Nature }
import ./dealings { Kind, Move }
import ./evidence { costs_food, is_pretense }
import ./helpers { fable_of, fables_in, fables_with_outcome, hero_of }
import ./plots { Mishap, Plot, Role, Start }
import ./samples {
  AnyTale, assorted_tales, fox_and_crow, freed_and_protected, lion_and_mouse, sheep_and_protector,
  sly_guest, tales_of,
}

test "the old fables prove their morals" {
  expect hero_of(fox_and_crow(), :heed_flattery, :lose_food) == 1
  expect hero_of(lion_and_mouse(), :show_mercy, :find_help) == 0
  expect hero_of(sheep_and_protector(), :demand_protector, :lose_freedom) == 0
}

test "the outcome has to come to the one who behaved that way" {
  expect hero_of(fox_and_crow(), :flatter, :lose_food) is none
  expect hero_of(fox_and_crow(), :flatter, :eat_well) == 0
}

test "an outcome that would have come anyway proves nothing" {
  // The flood takes the Crow's food whether or not she sings.
  flooded = Plot { ..fox_and_crow(), mishap: Mishap { kind: :flood, victim: 1 } }
  expect Outcome.go_hungry.judge(Tale(flooded), 1, 1) == :yes
  expect hero_of(flooded, :heed_flattery, :go_hungry) is none
  expect hero_of(fox_and_crow(), :heed_flattery, :go_hungry) == 1

  // A kind Mouse frees the Lion whether or not he has spared her.
  var forgiving = lion_and_mouse()
  forgiving.roles[1].nature = :kind
  expect Outcome.find_help.judge(Tale(forgiving), 0, 1) == :yes
  expect hero_of(forgiving, :show_mercy, :find_help) is none
}

test "a moral goes to the hero's nearer fault" {
  // The Wolf robs the Sheep, and so has enough for the Lion to lure him into a net for.
  plot = Plot {
    roles: [
      Role { species: :wolf, nature: :fierce },
      Role { species: :lion, nature: :proud },
      Role { species: :sheep, nature: :timid, start: :well_stocked },
    ],
  }

  tale = Tale(plot)
  expect Outcome.lose_freedom.judge(tale, 0, 0) == :yes
  expect Outcome.lose_freedom.judge(tale.replayed(0, Bar { seat: 0, conduct: :bully }), 0, 0) == :no
  expect hero_of(plot, :bully, :lose_freedom) is none
  expect hero_of(plot, :grasp, :lose_freedom) == 0
}

test "the nearer fault counts even if it's the same deal over again" {
  // The Sheep gives in to the Wolf. After the storm she stands up to him, and so he prowls.
  plot = Plot {
    roles: [
      Role { species: :lion, nature: :proud },
      Role { species: :sheep, nature: :idle, start: :well_stocked },
      Role { species: :wolf, nature: :fierce, start: :hungry },
    ],
    has_basket: true,
    mishap: Mishap { kind: :storm, victim: 0 },
  }

  tale = Tale(plot)
  expect tale.steps[7].act() == tale.steps[1].act()?.opposite()
  expect Outcome.live_in_fear.judge(tale, 1, 1) == :yes
  expect hero_of(plot, :give_in, :live_in_fear) is none
  expect hero_of(plot, :stand_firm, :live_in_fear) == 1
}

test "a protector who enslaves his ward teaches nothing about helping" {
  expect hero_of(sheep_and_protector(), :help, :make_enemy) is none
  expect is_pretense(Tale(sheep_and_protector()), 1) and not is_pretense(Tale(lion_and_mouse()), 1)
}

test "a replay leaves no question unanswered, and no moral hangs beside its opposite" (
  any_tale: AnyTale,
) {
  tale = any_tale.tale()
  fables = fables_in(tale, _ => true)
  for fable in fables {
    replay = fable.counterfactual()
    for index, step in replay.steps {
      if step.act()?.sequel() is some(question) {
        expect replay.steps.get(index + 1)?.act()?.deal == question.deal
      }
    }

    outcomes = fables.filter(other => other.at == fable.at).map(other => other.moral.outcome)
    for (good, bad) in [
      (Outcome.keep_freedom, Outcome.lose_freedom),
      (:go_free, :lose_freedom),
      (:keep_goods, :lose_food),
      (:keep_goods, :lose_home),
      (:eat_well, :go_hungry),
      (:find_home, :left_in_cold),
      (:live_in_safety, :live_in_fear),
    ] {
      expect not (outcomes.has(good) and outcomes.has(bad))
    }
  }
}

test "a storm doesn't follow a guest to his host's home" {
  plot = Plot {
    roles: [
      Role { species: :lion, nature: :kind, start: :homeless },
      Role { species: :mouse, nature: :kind },
    ],
    mishap: Mishap { kind: :storm, victim: each(0, 1) },
  }

  expect hero_of(plot, :take_in, :lose_home) is none
}

test "a sly guest takes a kind host's home" {
  expect hero_of(sly_guest(), :take_in, :lose_home) == 1
}

test "he admits a moral whenever there is one, and the ordered one if he can" (
  any_tale: AnyTale,
  changed: u8,
) {
  tale = any_tale.tale()
  morals = fables_in(tale, _ => true).map(fable => fable.moral)
  unsupported = Moral { conduct: :sell_service, outcome: :keep_freedom }
  admitted = admit(tale, unsupported, Int(changed), none)
  expect (admitted is none) == morals.is_empty()
  if morals.last() is some(ordered) {
    expect admit(tale, ordered, Int(changed), none)?.moral == ordered
  }
}

// Which of a story's fables, in the order of their steps, NOTES.md says that he admits.
fn expected_admission(fables: [Fable], ordered: Moral, changed: Size, star: Species) -> Fable? {
  kept = fables.filter(fable => fable.moral == ordered)
  anyones = if kept.is_empty() { copy fables } else { kept }
  stars = anyones.filter(fable => fable.tale.plot.roles[fable.hero].species == star)
  preferred = if stars.is_empty() { anyones } else { stars }
  preferred
    .filter(fable => not preferred.any(other => other.moral == fable.moral and other.at > fable.at))
    .min_by(fable => (fable.at != changed, Int(fable.moral.outcome), Int(fable.moral.conduct)))
}

test "he prefers the ordered moral, then one about the star, then one about the change" {
  var has_met_two_heroes = false
  for tale in assorted_tales().first_items(40) {
    fables = fables_in(tale, _ => true)
    first = fables.first() else continue
    if fables.any(other => other.moral == first.moral and other.hero != first.hero) {
      has_met_two_heroes = true
    }

    for ordered in [first.moral, Moral { conduct: :sell_service, outcome: :keep_freedom }] {
      for role in tale.plot.roles {
        expect admit(tale, ordered, first.at, role.species)
          == expected_admission(fables, ordered, first.at, role.species)
      }
    }
  }

  expect has_met_two_heroes
}

test "asking for help isn't why one goes without it" {
  plot = Plot {
    roles: [
      Role { species: :grasshopper, nature: :idle, start: :hungry },
      Role { species: :ant, nature: :thrifty, start: :well_stocked },
    ],
  }

  expect Outcome.forsaken.judge(Tale(plot), 0, 0) == :yes
  expect hero_of(plot, :ask_help, :forsaken) is none
}

test "it's the lie that costs a liar his credit, and not whatever makes him need it" {
  netted = Plot { ..fox_and_crow(), mishap: Mishap { kind: :net, victim: 0 } }
  expect hero_of(netted, :lie, :disbelieved) == 0
  expect hero_of(netted, :ask_help, :disbelieved) is none
}

test "a liar who wouldn't have been believed anyway proves nothing about lying" {
  // The Fox knows the Wolf's nature, and doubts him whether or not he has lied.
  var plot = Plot {
    roles: [
      Role { species: :fox, nature: :sly },
      Role { species: :wolf, nature: :sly, start: :homeless },
      Role { species: :sheep, nature: :idle },
    ],
  }

  expect Outcome.disbelieved.judge(Tale(plot), 1, 0) == :yes
  expect hero_of(plot, :lie, :disbelieved) is none

  // A vain Fox goes by what he has seen, and a storm takes the home that he's tricked out of.
  plot.roles[0].nature = :vain
  plot.mishap = Mishap { kind: :storm, victim: 0 }
  expect hero_of(plot, :lie, :disbelieved) == 1
}

test "nor does a cheat whose word wouldn't have been trusted anyway" {
  // Had the Lion shared the basket, he'd have bullied the Stork, who wouldn't then let him in.
  plot = Plot {
    roles: [Role { species: :stork, nature: :kind }, Role { species: :lion, nature: :proud }],
    has_basket: true,
    mishap: Mishap { kind: :storm, victim: 1 },
  }

  expect Outcome.disbelieved.judge(Tale(plot), 1, 0) == :yes
  expect hero_of(plot, :break_word, :disbelieved) is none
}

test "a sheep whose protector enslaves her doesn't live in safety, even if he lets her go" {
  safety = Moral { conduct: each(Conduct.ask_help, :demand_protector), outcome: :live_in_safety }
  enslaved = Tale(sheep_and_protector())
  expect attach(enslaved, safety)?.hero is none

  released = enslaved.insisting(4, enslaved.alternatives(4)[0])
  expect released.end.lots[0].is_free() and attach(released, safety) is none

  var guarded = sheep_and_protector()
  guarded.roles[2].nature = :kind
  expect attach(Tale(guarded), safety)?.hero == 0

  // A spell in the net doesn't matter, unless she's left there.
  guarded.mishap = Mishap { kind: :net, victim: 0 }
  var netted = Tale(guarded)
  expect Outcome.live_in_safety.judge(netted, 0, 0) == :yes
  while not netted.end.lots[0].is_netted {
    rescue = netted.steps.find_last_where(step => step.before.scene.lots[0].is_netted)
      else panic("she has been in the net")
    netted = netted.insisting(rescue, netted.alternatives(rescue)[0])
  }

  expect attach(netted, safety)?.hero is none
}

test "nor does one whom the story enslaves before his conduct" {
  var tale = Tale(Plot {
    roles: [
      Role { species: :lion, nature: :kind, start: :well_stocked },
      Role { species: :eagle, nature: :fierce, start: :homeless },
      Role { species: :grasshopper, nature: :vain, start: :hungry },
    ],
  })

  // The Grasshopper is made to take the Lion's collar. He's let go, and later protected.
  for (at, pick) in [(3, 0), (3, 3), (4, 0)] {
    tale = tale.insisting(at, tale.alternatives(at)[pick])
  }

  expect tale.scene_after(4).lots[2].master == 0
  expect tale.end.lots[2].is_free() and tale.end.lots[2].has_protector
  expect attach(tale, Moral { conduct: :demand_protector, outcome: :live_in_safety })?.hero is none
}

test "one who lives in safety is never collared or enslaved, and would have been left in fear" {
  tales = tales_of(each(Nature.timid, :idle), Start.menaced_by(2))
  fables = fables_with_outcome(:live_in_safety, tales)
  expect not fables.is_empty()
  for fable in fables {
    for act in fable.tale.steps.filter_map(step => step.act()) {
      takes_collar = act.deal.kind is :offer_collar and act.move is :agree
      enslaves_ward = act.deal.kind is :ask_protection and act.move is :betray
      expect not (takes_collar and act.actor() == fable.hero)
      expect not (enslaves_ward and act.target() == fable.hero)
    }

    expect not fable.tale.end.lots[fable.hero].is_netted
    expect fable.counterfactual().end.lots[fable.hero].menace is not none
  }
}

test "one who starts out as a servant can be freed, and live in safety" {
  expect hero_of(freed_and_protected(), :demand_protector, :live_in_safety) == 0
}

// A homeless Crow would ask a kind Mouse for shelter. She's made to do this in its place.
fn crow_made_to(kind: Kind, move: Move) -> Tale {
  tale = Tale(Plot {
    roles: [
      Role { species: :crow, nature: :vain, start: :homeless },
      Role { species: :mouse, nature: :kind },
    ],
  })

  choice = tale.alternatives(0)
      .first_where(each => each.act.deal.kind == kind and each.act.move == move)
    else panic("a listener can insist on that")
  tale.insisting(0, choice)
}

test "what a listener insists on isn't blamed for the lack of what he ruled out" {
  // Her lie comes to nothing. She's cold because she doesn't ask, as she is if she only holds back.
  lying = crow_made_to(:lure, :propose)
  expect lying.steps[1].act()?.move == :refuse and lying.end.lots[0].has(:cold)
  expect attach(lying, Moral { conduct: :lie, outcome: :left_in_cold })?.hero is none

  silent = crow_made_to(:ask_shelter, :hold_back)
  expect attach(silent, Moral { conduct: :think_twice, outcome: :left_in_cold })?.hero == 0
}

test "a guest who turns his host out isn't her friend" {
  var plot = sly_guest()
  expect hero_of(plot, :take_in, :win_friend) is none

  plot.roles[0].nature = :vain
  expect hero_of(plot, :take_in, :win_friend) == 1
}

test "a servant who forgives her master, and saves him, isn't his enemy" {
  var plot = Plot {
    roles: [
      Role { species: :lion, nature: :proud },
      Role { species: :mouse, nature: :kind, start: :held_by(0) },
    ],
    mishap: Mishap { kind: :net, victim: 0 },
  }

  expect hero_of(plot, :refuse_help, :make_enemy) is none

  plot.mishap = none
  expect hero_of(plot, :refuse_help, :make_enemy) == 0
}

test "a sheep whose protector enslaves her hasn't found help, even if chance frees her" {
  var plot = Plot { ..sheep_and_protector(), mishap: Mishap { kind: :net, victim: 2 } }
  expect Tale(plot).end.lots[0].misery() == 0
  expect hero_of(plot, :demand_protector, :find_help) is none

  plot.roles[2].nature = :kind
  expect Outcome.find_help.judge(Tale(plot), 0, 0) == :yes
}

test "a fox who makes peace, and is then robbed by the same bully, doesn't live in safety" {
  plot = Plot {
    roles: [
      Role { species: :wolf, nature: :proud },
      Role { species: :fox, nature: :vain, start: :menaced_by(0) },
      Role { species: :sheep, nature: :timid },
    ],
    has_basket: true,
    mishap: Mishap { kind: :net, victim: 1 },
  }

  tale = Tale(plot)
  expect tale.steps[4].act() is some(act) and Conduct.give_in.includes(act)
  expect hero_of(plot, :keep_word, :live_in_safety) is none

  // With no mishap, a Wolf who is made to hold back does so for good.
  calm = Tale(Plot { ..plot, mishap: none })
  spared = calm.insisting(3, calm.alternatives(3)[0])
  expect attach(spared, Moral { conduct: :keep_word, outcome: :live_in_safety })?.hero == 1
}

test "an owl who helps a fox out of pity, and expects to be cheated, hasn't trusted him" {
  var plot = Plot {
    roles: [
      Role { species: :fox, nature: :sly, start: :netted },
      Role { species: :owl, nature: :wise },
    ],
  }

  expect Outcome.cheated.judge(Tale(plot), 1, 0) == :yes
  expect hero_of(plot, :trust_promise, :cheated) is none

  plot.roles[1].nature = :thrifty
  expect hero_of(plot, :trust_promise, :cheated) == 1
}

test "an owl who is made to flee from an alarm that she sees through hasn't believed it" {
  tale = Tale(Plot {
    roles: [
      Role { species: :dog, nature: :greedy, start: :homeless },
      Role { species: :owl, nature: :wise },
    ],
  })

  alarm = tale.alternatives(0).first_where(choice => choice.act.deal.kind is :false_alarm)
    else panic("he could raise an alarm")
  alarmed = tale.insisting(0, alarm)
  fled = alarmed.insisting(1, alarmed.alternatives(1)[0])
  expect fled.end.lots[1].has(:cold)
  expect attach(fled, Moral { conduct: :heed_rumor, outcome: :lose_home })?.hero is none
}

test "a mouse who is fed if she gives in doesn't find help by standing firm" {
  plot = Plot {
    roles: [
      Role { species: :mouse, nature: :kind },
      Role { species: :eagle, nature: :fierce },
      Role { species: :bear, nature: :kind, start: :well_stocked },
    ],
    mishap: Mishap { kind: :flood, victim: 0 },
  }

  expect Outcome.find_help.judge(Tale(plot), 0, 1) == :yes
  expect hero_of(plot, :stand_firm, :find_help) is none
}

test "a hare who is cut loose in both tellings doesn't find help by thinking twice" {
  plot = Plot {
    roles: [
      Role { species: :dog, nature: :kind },
      Role { species: :eagle, nature: :proud, start: :well_stocked },
      Role { species: :hare, nature: :vain, start: :hungry },
    ],
    mishap: Mishap { kind: :net, victim: 2 },
  }

  expect Outcome.find_help.judge(Tale(plot), 2, 3) == :yes
  expect hero_of(plot, :think_twice, :find_help) is none
}

test "a good guest whom a flood would have left with nothing doesn't lose it by keeping her word" {
  plot = Plot {
    roles: [
      Role { species: :owl, nature: :proud, start: :homeless },
      Role { species: :stork, nature: :kind },
      Role { species: :fox, nature: :sly },
    ],
    has_basket: true,
    mishap: Mishap { kind: :flood, victim: 0 },
  }

  expect Outcome.lose_food.judge(Tale(plot), 0, 2) == :yes
  expect hero_of(plot, :keep_word, :lose_food) is none
}

test "a loss in a later dealing stands, if the flood in the replay takes another's food" {
  flood = Mishap { kind: :flood, victim: 0 }
  tale = Tale(Plot {
    roles: [
      Role { species: :fox, nature: :vain, start: :hungry },
      Role { species: :owl, nature: :proud, start: :hungry },
      Role { species: :wolf, nature: :fierce },
    ],
    has_basket: true,
    mishap: flood,
  })

  fable = fable_of(tale, :break_word, :lose_food)
  expect fable.hero == 1
  expect fable.counterfactual().steps.any(step => step.event == :mishap(flood))
}

test "one who is robbed on the spot loses what it has, whatever flood would have come" {
  (conduct, rogue, dupe) = each(
    (
      Conduct.heed_flattery,
      Role { species: :fox, nature: :sly },
      Role { species: :crow, nature: :vain },
    ),
    (
      Conduct.give_in,
      Role { species: :wolf, nature: :fierce },
      Role { species: :sheep, nature: :timid },
    ),
    (Conduct.grasp, Role { species: :fox, nature: :sly }, Role { species: :dog, nature: :greedy }),
  )
  flood = Mishap { kind: :flood, victim: 1 }
  tale = Tale(Plot { roles: [Role { ..rogue, start: :hungry }, dupe], mishap: flood })
  fable = fable_of(tale, conduct, :lose_food)
  expect fable.hero == 1
  expect fable.counterfactual().steps.any(step => step.event == :mishap(flood))
}

test "an eagle who feeds a cat, and then takes both shares, doesn't make an enemy by helping" {
  plot = Plot {
    roles: [
      Role { species: :eagle, nature: :proud },
      Role { species: :cat, nature: :idle, start: :netted },
    ],
    has_basket: true,
  }

  expect Outcome.make_enemy.judge(Tale(plot), 0, 6) == :yes
  expect hero_of(plot, :help, :make_enemy) is none
}

test "a cat who trusts a promise, and then raises a false alarm, isn't doubted for her trust" {
  plot = Plot {
    roles: [
      Role { species: :cat, nature: :sly, start: :homeless },
      Role { species: :dog, nature: :idle, start: :netted },
    ],
    mishap: Mishap { kind: :net, victim: 0 },
  }

  expect Outcome.disbelieved.judge(Tale(plot), 0, 3) == :yes
  expect hero_of(plot, :trust_promise, :disbelieved) is none
}

test "a good guest who then takes both shares doesn't make an enemy by keeping her word" {
  plot = Plot {
    roles: [
      Role { species: :eagle, nature: :proud, start: :homeless },
      Role { species: :goat, nature: :kind, start: :held_by(0) },
      Role { species: :ant, nature: :kind },
    ],
    has_basket: true,
  }

  expect Outcome.make_enemy.judge(Tale(plot), 0, 4) == :yes
  expect hero_of(plot, :keep_word, :make_enemy) is none
}

test "nor does such a guest eat well by keeping his word" {
  plot = Plot {
    roles: [
      Role { species: :wolf, nature: :proud, start: :homeless },
      Role { species: :bear, nature: :kind },
    ],
    has_basket: true,
  }

  expect Outcome.eat_well.judge(Tale(plot), 0, 2) == :yes
  expect hero_of(plot, :keep_word, :eat_well) is none
}

test "a goat who is robbed of a cheese doesn't keep what she has, though she has gained another" {
  plot = Plot {
    roles: [
      Role { species: :stork, nature: :spiteful, start: :homeless },
      Role { species: :goat, nature: :kind, start: :well_stocked },
      Role { species: :lion, nature: :proud },
      Role { species: :crow, nature: :wise, start: :hungry },
    ],
    has_basket: true,
  }

  tale = Tale(plot)
  expect costs_food(tale, 1, 7) and tale.end.lots[1].food == 2
  expect hero_of(plot, :help, :keep_goods) is none
}

test "a goat who would have had a dumpling by sharing doesn't eat well by taking both" {
  plot = Plot {
    roles: [
      Role { species: :lion, nature: :kind, start: :well_stocked },
      Role { species: :goat, nature: :greedy },
      Role { species: :crow, nature: :vain },
    ],
    has_basket: true,
    mishap: Mishap { kind: :net, victim: 0 },
  }

  expect Outcome.eat_well.judge(Tale(plot), 1, 2) == :yes
  expect hero_of(plot, :break_word, :eat_well) is none
}

test "a crow who would have gained by sharing doesn't keep what she has by taking both" {
  plot = Plot {
    roles: [Role { species: :ant, nature: :thrifty }, Role { species: :crow, nature: :greedy }],
    has_basket: true,
  }

  expect Outcome.keep_goods.judge(Tale(plot), 1, 2) == :yes
  expect hero_of(plot, :break_word, :keep_goods) is none
}

test "an owl who is robbed in both tellings doesn't lose what she has by breaking her word" {
  plot = Plot {
    roles: [
      Role { species: :donkey, nature: :kind, start: :well_stocked },
      Role { species: :owl, nature: :proud, start: :hungry },
      Role { species: :wolf, nature: :proud },
    ],
    has_basket: true,
  }

  expect Outcome.lose_food.judge(Tale(plot), 1, 2) == :yes
  expect hero_of(plot, :break_word, :lose_food) is none
}
