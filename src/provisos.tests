// Which morals stand, for each outcome and conduct. What every moral needs is in morals.tests.
import ./animals { Nature }
import ./helpers { fable_of, fables_in, fables_with_outcome, hero_of }
import ./ledgers { Account, News, histories }
import ./morals { Fable, attach }
import ./outcomes { listeners_view }
import ./plots { Plot, Role, Start }
import ./samples {
  AnyTale, assorted_tales, basket_tales, flood_tales, fox_and_crow, freed_and_protected,
  lion_and_mouse, sheep_and_protector, sly_guest, tales_of,
}
import ./telling

// What a listener hears of the hero in the replay, from the conduct on.
fn news_in_replay(fable: Fable) -> List<News> {
  histories(fable.counterfactual())[fable.hero][fable.at + 1..].flat_map(account => account.news)
}

// Losing what one has.

test "a good guest whom a flood would have left with nothing doesn't lose it by keeping her word" {
  plot = Plot {
    roles: [
      Role { species: :owl, nature: :proud, start: :homeless },
      Role { species: :stork, nature: :kind },
      Role { species: :fox, nature: :sly },
    ],
    has_basket: true,
    mishap: Mishap { kind: :flood, victim: 0 },
  }

  expect Outcome.lose_food.judge(Tale(plot), 0, 2) == :yes
  expect hero_of(plot, :keep_word, :lose_food) is none
}

test "a loss in a later dealing stands, if the flood in the replay takes another's food" {
  flood = Mishap { kind: :flood, victim: 0 }
  tale = Tale(Plot {
    roles: [
      Role { species: :fox, nature: :vain, start: :hungry },
      Role { species: :owl, nature: :proud, start: :hungry },
      Role { species: :wolf, nature: :fierce },
    ],
    has_basket: true,
    mishap: flood,
  })

  fable = fable_of(tale, :break_word, :lose_food)
  expect fable.hero == 1
  expect fable.counterfactual().steps.any(step => step.event == :mishap(flood))
}

test "one who is robbed on the spot loses what it has, whatever flood would have come" {
  (conduct, rogue, dupe) = each(
    (
      Conduct.heed_flattery,
      Role { species: :fox, nature: :sly },
      Role { species: :crow, nature: :vain },
    ),
    (
      Conduct.give_in,
      Role { species: :wolf, nature: :fierce },
      Role { species: :sheep, nature: :timid },
    ),
    (Conduct.grasp, Role { species: :fox, nature: :sly }, Role { species: :dog, nature: :greedy }),
  )
  flood = Mishap { kind: :flood, victim: 1 }
  tale = Tale(Plot { roles: [Role { ..rogue, start: :hungry }, dupe], mishap: flood })
  fable = fable_of(tale, conduct, :lose_food)
  expect fable.hero == 1
  expect fable.counterfactual().steps.any(step => step.event == :mishap(flood))
}

test "an owl who is robbed in both tellings doesn't lose what she has by breaking her word" {
  plot = Plot {
    roles: [
      Role { species: :donkey, nature: :kind, start: :well_stocked },
      Role { species: :owl, nature: :proud, start: :hungry },
      Role { species: :wolf, nature: :proud },
    ],
    has_basket: true,
  }

  expect Outcome.lose_food.judge(Tale(plot), 1, 2) == :yes
  expect hero_of(plot, :break_word, :lose_food) is none
}

// Whether a listener hears of the hero being robbed before the story moves on from its conduct.
fn is_heard_robbed_at_once(fable: Fable) -> Bool {
  steps = fable.tale.steps
  history = histories(fable.tale)[fable.hero]
  for at in fable.at..steps.size {
    if steps[at].act()?.deal != steps[fable.at].act()?.deal { break }
    if history[at + 1].news.has(:robbed) { return true }
  }

  false
}

test "a flood takes the hero's food in the replay behind a loss only if it was robbed on the spot" {
  fables = fables_with_outcome(:lose_food, flood_tales())
  flooded = fables.filter(fable => news_in_replay(fable).has(:flooded))
  expect not flooded.is_empty() and not fables.all(fable => is_heard_robbed_at_once(fable))
  expect flooded.all(fable => is_heard_robbed_at_once(fable))
}

test "the replay behind a loss never shows the hero robbed, even of food that it has gained since" {
  fables = fables_with_outcome(:lose_food, basket_tales())
  expect not fables.is_empty()
  for fable in fables { expect not news_in_replay(fable).has(:robbed) }
}

// Keeping what one has.

test "a goat who is robbed of a cheese doesn't keep what she has, though she has gained another" {
  plot = Plot {
    roles: [
      Role { species: :stork, nature: :spiteful, start: :homeless },
      Role { species: :goat, nature: :kind, start: :well_stocked },
      Role { species: :lion, nature: :proud },
      Role { species: :crow, nature: :wise, start: :hungry },
    ],
    has_basket: true,
  }

  tale = Tale(plot)
  expect costs_food(tale, 1, 7) and tale.end.lots[1].food == 2
  expect hero_of(plot, :help, :keep_goods) is none
}

// Expects a listener to hear of no loss to a hero who is said to keep what it has. Returns the
// histories of those heroes, from the conduct on.
fn check_keepers(tale: Tale) -> List<List<Account>> {
  var kept = List<List<Account>>()
  for fable in fables_in(tale, moral => moral.outcome is :keep_goods) {
    history = copy histories(tale)[fable.hero][fable.at..]
    for line in 1..history.size {
      expect not history[line].news.any(news => news is :robbed | :flooded | :evicted)
      expect history[line].house is not none or history[line - 1].house is none
    }

    kept.push(history)
  }

  kept
}

test "in a drawn story, nothing is taken from one who keeps what it has" (any_tale: AnyTale) {
  _ = check_keepers(any_tale.tale())
}

test "one who keeps what it has may part with food, but never has it or a roof taken" {
  expect not (assorted_tales() + flood_tales()).flat_map(tale => check_keepers(tale)).is_empty()

  // In these the Wolf shares the basket, pays for a servant, and gives the Sheep a pie.
  for (wolf_nature, wolf_start, sheep_nature, sheep_start) in [
    (Nature.wise, Start.hungry, Nature.fierce, Start.homeless),
    (:proud, :settled, :idle, :well_stocked),
    (:proud, :settled, :idle, :menaced_by(0)),
  ] {
    kept = check_keepers(Tale(Plot {
      roles: [
        Role { species: :wolf, nature: wolf_nature, start: wolf_start },
        Role { species: :sheep, nature: sheep_nature, start: sheep_start },
      ],
      has_basket: true,
      mishap: Mishap { kind: :flood, victim: 1 },
    }))

    expect kept.any(history => history.any(each => each.food > history[history.size - 1].food))
  }
}

// Dividing the basket.

test "a goat who would have had a dumpling by sharing doesn't eat well by taking both" {
  plot = Plot {
    roles: [
      Role { species: :lion, nature: :kind, start: :well_stocked },
      Role { species: :goat, nature: :greedy },
      Role { species: :crow, nature: :vain },
    ],
    has_basket: true,
    mishap: Mishap { kind: :net, victim: 0 },
  }

  expect Outcome.eat_well.judge(Tale(plot), 1, 2) == :yes
  expect hero_of(plot, :break_word, :eat_well) is none
}

test "a crow who would have gained by sharing doesn't keep what she has by taking both" {
  plot = Plot {
    roles: [Role { species: :ant, nature: :thrifty }, Role { species: :crow, nature: :greedy }],
    has_basket: true,
  }

  expect Outcome.keep_goods.judge(Tale(plot), 1, 2) == :yes
  expect hero_of(plot, :break_word, :keep_goods) is none
}

// Outcomes that some other wrong could have brought.

test "an eagle who feeds a cat, and then takes both shares, doesn't make an enemy by helping" {
  plot = Plot {
    roles: [
      Role { species: :eagle, nature: :proud },
      Role { species: :cat, nature: :idle, start: :netted },
    ],
    has_basket: true,
  }

  expect Outcome.make_enemy.judge(Tale(plot), 0, 6) == :yes
  expect hero_of(plot, :help, :make_enemy) is none
}

test "a cat who trusts a promise, and then raises a false alarm, isn't doubted for her trust" {
  plot = Plot {
    roles: [
      Role { species: :cat, nature: :sly, start: :homeless },
      Role { species: :dog, nature: :idle, start: :netted },
    ],
    mishap: Mishap { kind: :net, victim: 0 },
  }

  expect Outcome.disbelieved.judge(Tale(plot), 0, 3) == :yes
  expect hero_of(plot, :trust_promise, :disbelieved) is none
}

test "a good guest who then takes both shares doesn't make an enemy by keeping her word" {
  plot = Plot {
    roles: [
      Role { species: :eagle, nature: :proud, start: :homeless },
      Role { species: :goat, nature: :kind, start: :held_by(0) },
      Role { species: :ant, nature: :kind },
    ],
    has_basket: true,
  }

  expect Outcome.make_enemy.judge(Tale(plot), 0, 4) == :yes
  expect hero_of(plot, :keep_word, :make_enemy) is none
}

test "nor does such a guest eat well by keeping his word" {
  plot = Plot {
    roles: [
      Role { species: :wolf, nature: :proud, start: :homeless },
      Role { species: :bear, nature: :kind },
    ],
    has_basket: true,
  }

  expect Outcome.eat_well.judge(Tale(plot), 0, 2) == :yes
  expect hero_of(plot, :keep_word, :eat_well) is none
}

// The words by which a listener knows that an animal does wrong, and what the wrong is called.
const wrongs: List<(Text, List<Conduct>)> = [
  ("How splendid you look!", [:flatter, :lie]),
  ("There was no such cart.", [:lie]),
  ("There were no hunters.", [:lie]),
  ("you'll never sleep easy again", [:bully]),
  ("But no sooner was", [:break_word]),
  ("What I protect, I own", [:break_word]),
  ("Your reward?", [:break_word]),
  ("because I say so", [:break_word]),
]

// How many lines come before the dealing in which the hero goes on to do some other wrong, if any.
fn lines_before_other_wrong(fable: Fable) -> Size? {
  var dealing_start = 0
  for at, step in fable.tale.steps {
    act = step.act() else continue
    if act.move is :propose { dealing_start = at }
    line = telling.step_text(fable.tale.plot, step)
    is_other_wrong =
      wrongs.any(((words, names)) => line.contains(words) and not names.has(fable.moral.conduct))
    if at > fable.at and act.actor() == fable.hero and is_other_wrong { return dealing_start }
  }

  none
}

const fruits_of_wrongdoing: List<Outcome> = [
  :disbelieved,
  :forsaken,
  :eat_well,
  :find_home,
  :make_enemy,
]

// Expects a listener who leaves before the hero's other wrongs to have heard each moral's conduct
// and outcome. Returns the outcomes of the morals for which that listener has to leave early.
fn check_before_other_wrongs(tale: Tale) -> List<Outcome> {
  var outcomes = List<Outcome>()
  for fable in fables_in(tale, moral => fruits_of_wrongdoing.has(moral.outcome)) {
    heard = lines_before_other_wrong(fable) else continue
    expect fable.at < heard
    history = copy histories(tale)[fable.hero][..=heard]
    (came, _) = listeners_view(fable.moral.outcome, history, fable.at)
    expect came
    outcomes.push(fable.moral.outcome)
  }

  outcomes
}

test "a drawn story shows its moral before the hero goes on to do wrong" (any_tale: AnyTale) {
  _ = check_before_other_wrongs(any_tale.tale())
}

// A Crow takes both shares, and a flood takes them from her. She's made to beg before she tries
// flattery. Left to itself, an animal goes last to those who would doubt it.
fn doubted_and_then_lying() -> Tale {
  tale = Tale(Plot {
    roles: [
      Role { species: :crow, nature: :greedy },
      Role { species: :ant, nature: :thrifty, start: :well_stocked },
      Role { species: :sheep, nature: :idle, start: :well_stocked },
    ],
    has_basket: true,
    mishap: Mishap { kind: :flood, victim: 0 },
  })

  plea = tale.alternatives(4).first_where(choice => choice.act.deal.kind is :ask_food)
    else panic("she could ask for food")
  tale.insisting(4, plea)
}

test "each outcome that a wrong can bring comes before the wrong, and its moral then stands" {
  tales = assorted_tales() + [doubted_and_then_lying()]
  outcomes = tales.flat_map(tale => check_before_other_wrongs(tale))
  expect Set.of(outcomes) == Set.of(fruits_of_wrongdoing)
}

// Not being believed.

test "it's the lie that costs a liar his credit, and not whatever makes him need it" {
  netted = Plot { ..fox_and_crow(), mishap: Mishap { kind: :net, victim: 0 } }
  expect hero_of(netted, :lie, :disbelieved) == 0
  expect hero_of(netted, :ask_help, :disbelieved) is none
}

test "a liar who wouldn't have been believed anyway proves nothing about lying" {
  // The Fox knows the Wolf's nature, and doubts him whether or not he has lied.
  var plot = Plot {
    roles: [
      Role { species: :fox, nature: :sly },
      Role { species: :wolf, nature: :sly, start: :homeless },
      Role { species: :sheep, nature: :idle },
    ],
  }

  expect Outcome.disbelieved.judge(Tale(plot), 1, 0) == :yes
  expect hero_of(plot, :lie, :disbelieved) is none

  // A vain Fox goes by what he has seen, and a storm takes the home that he's tricked out of.
  plot.roles[0].nature = :vain
  plot.mishap = Mishap { kind: :storm, victim: 0 }
  expect hero_of(plot, :lie, :disbelieved) == 1
}

test "nor does a cheat whose word wouldn't have been trusted anyway" {
  // Had the Lion shared the basket, he'd have bullied the Stork, who wouldn't then let him in.
  plot = Plot {
    roles: [Role { species: :stork, nature: :kind }, Role { species: :lion, nature: :proud }],
    has_basket: true,
    mishap: Mishap { kind: :storm, victim: 1 },
  }

  expect Outcome.disbelieved.judge(Tale(plot), 1, 0) == :yes
  expect hero_of(plot, :break_word, :disbelieved) is none
}

test "the replay behind a moral about disbelief never shows the hero disbelieved" {
  fables = fables_with_outcome(
    :disbelieved,
    tales_of(each(Nature.sly, :proud), each(Start.hungry, :homeless)),
  )
  expect not fables.is_empty()
  for fable in fables {
    for step in fable.counterfactual().steps[fable.at..] {
      if step.act()?.target() != fable.hero { continue }
      line = telling.step_text(fable.tale.plot, step)
      for doubt in ["don't believe", "don't trust", "heard your stories"] {
        expect not line.contains(doubt)
      }
    }
  }
}

// Finding help, and going without it.

test "asking for help isn't why one goes without it" {
  plot = Plot {
    roles: [
      Role { species: :grasshopper, nature: :idle, start: :hungry },
      Role { species: :ant, nature: :thrifty, start: :well_stocked },
    ],
  }

  expect Outcome.forsaken.judge(Tale(plot), 0, 0) == :yes
  expect hero_of(plot, :ask_help, :forsaken) is none
}

test "a sheep whose protector enslaves her hasn't found help, even if chance frees her" {
  var plot = Plot { ..sheep_and_protector(), mishap: Mishap { kind: :net, victim: 2 } }
  expect Tale(plot).end.lots[0].misery() == 0
  expect hero_of(plot, :demand_protector, :find_help) is none

  plot.roles[2].nature = :kind
  expect Outcome.find_help.judge(Tale(plot), 0, 0) == :yes
}

test "a mouse who is fed if she gives in doesn't find help by standing firm" {
  plot = Plot {
    roles: [
      Role { species: :mouse, nature: :kind },
      Role { species: :eagle, nature: :fierce },
      Role { species: :bear, nature: :kind, start: :well_stocked },
    ],
    mishap: Mishap { kind: :flood, victim: 0 },
  }

  expect Outcome.find_help.judge(Tale(plot), 0, 1) == :yes
  expect hero_of(plot, :stand_firm, :find_help) is none
}

test "a hare who is cut loose in both tellings doesn't find help by thinking twice" {
  plot = Plot {
    roles: [
      Role { species: :dog, nature: :kind },
      Role { species: :eagle, nature: :proud, start: :well_stocked },
      Role { species: :hare, nature: :vain, start: :hungry },
    ],
    mishap: Mishap { kind: :net, victim: 2 },
  }

  expect Outcome.find_help.judge(Tale(plot), 2, 3) == :yes
  expect hero_of(plot, :think_twice, :find_help) is none
}

test "the replay behind a moral about finding help never shows anyone aiding the hero" {
  start = each(Start.hungry, :homeless, :netted, :held_by(1), :menaced_by(2))
  fables = fables_with_outcome(:find_help, tales_of(:vain, start))
  expect not fables.is_empty()
  for fable in fables {
    expect not news_in_replay(fable).any(news => news is :granted(_) | :paid_for_rescue)
  }
}

// Living in safety.

test "a sheep whose protector enslaves her doesn't live in safety, even if he lets her go" {
  safety = Moral { conduct: each(Conduct.ask_help, :demand_protector), outcome: :live_in_safety }
  enslaved = Tale(sheep_and_protector())
  expect attach(enslaved, safety)?.hero is none

  released = enslaved.insisting(4, enslaved.alternatives(4)[0])
  expect released.end.lots[0].is_free() and attach(released, safety) is none

  var guarded = sheep_and_protector()
  guarded.roles[2].nature = :kind
  expect attach(Tale(guarded), safety)?.hero == 0

  // A spell in the net doesn't matter, unless she's left there.
  guarded.mishap = Mishap { kind: :net, victim: 0 }
  var netted = Tale(guarded)
  expect Outcome.live_in_safety.judge(netted, 0, 0) == :yes
  while not netted.end.lots[0].is_netted {
    rescue = netted.steps.find_last_where(step => step.before.scene.lots[0].is_netted)
      else panic("she has been in the net")
    netted = netted.insisting(rescue, netted.alternatives(rescue)[0])
  }

  expect attach(netted, safety)?.hero is none
}

test "nor does one whom the story enslaves before his conduct" {
  var tale = Tale(Plot {
    roles: [
      Role { species: :lion, nature: :kind, start: :well_stocked },
      Role { species: :eagle, nature: :fierce, start: :homeless },
      Role { species: :grasshopper, nature: :vain, start: :hungry },
    ],
  })

  // The Grasshopper is made to take the Lion's collar. He's let go, and later protected.
  for (at, pick) in [(3, 0), (3, 3), (4, 0)] {
    tale = tale.insisting(at, tale.alternatives(at)[pick])
  }

  expect tale.scene_after(4).lots[2].master == 0
  expect tale.end.lots[2].is_free() and tale.end.lots[2].has_protector
  expect attach(tale, Moral { conduct: :demand_protector, outcome: :live_in_safety })?.hero is none
}

test "one who starts out as a servant can be freed, and live in safety" {
  expect hero_of(freed_and_protected(), :demand_protector, :live_in_safety) == 0
}

test "a fox who makes peace, and is then robbed by the same bully, doesn't live in safety" {
  plot = Plot {
    roles: [
      Role { species: :wolf, nature: :proud },
      Role { species: :fox, nature: :vain, start: :menaced_by(0) },
      Role { species: :sheep, nature: :timid },
    ],
    has_basket: true,
    mishap: Mishap { kind: :net, victim: 1 },
  }

  tale = Tale(plot)
  expect tale.steps[4].act() is some(act) and Conduct.give_in.includes(act)
  expect hero_of(plot, :keep_word, :live_in_safety) is none

  // With no mishap, a Wolf who is made to hold back does so for good.
  calm = Tale(Plot { ..plot, mishap: none })
  spared = calm.insisting(3, calm.alternatives(3)[0])
  expect attach(spared, Moral { conduct: :keep_word, outcome: :live_in_safety })?.hero == 1
}

test "one who lives in safety is never collared or enslaved, and would have been left in fear" {
  tales = tales_of(each(Nature.timid, :idle), Start.menaced_by(2))
  fables = fables_with_outcome(:live_in_safety, tales)
  expect not fables.is_empty()
  for fable in fables {
    for act in fable.tale.steps.filter_map(step => step.act()) {
      takes_collar = act.deal.kind is :offer_collar and act.move is :agree
      enslaves_ward = act.deal.kind is :ask_protection and act.move is :betray
      expect not (takes_collar and act.actor() == fable.hero)
      expect not (enslaves_ward and act.target() == fable.hero)
    }

    expect not fable.tale.end.lots[fable.hero].is_netted
    expect fable.counterfactual().end.lots[fable.hero].menace is not none
  }
}

// Friends and enemies.

test "a guest who turns his host out isn't her friend" {
  var plot = sly_guest()
  expect hero_of(plot, :take_in, :win_friend) is none

  plot.roles[0].nature = :vain
  expect hero_of(plot, :take_in, :win_friend) == 1
}

test "a servant who forgives her master, and saves him, isn't his enemy" {
  var plot = Plot {
    roles: [
      Role { species: :lion, nature: :proud },
      Role { species: :mouse, nature: :kind, start: :held_by(0) },
    ],
    mishap: Mishap { kind: :net, victim: 0 },
  }

  expect hero_of(plot, :refuse_help, :make_enemy) is none

  plot.mishap = none
  expect hero_of(plot, :refuse_help, :make_enemy) == 0
}

// Helping, trusting and believing.

test "a protector who enslaves his ward teaches nothing about helping" {
  expect hero_of(sheep_and_protector(), :help, :make_enemy) is none
  expect is_pretense(Tale(sheep_and_protector()), 1) and not is_pretense(Tale(lion_and_mouse()), 1)
}

test "an owl who helps a fox out of pity, and expects to be cheated, hasn't trusted him" {
  var plot = Plot {
    roles: [
      Role { species: :fox, nature: :sly, start: :netted },
      Role { species: :owl, nature: :wise },
    ],
  }

  expect Outcome.cheated.judge(Tale(plot), 1, 0) == :yes
  expect hero_of(plot, :trust_promise, :cheated) is none

  plot.roles[1].nature = :thrifty
  expect hero_of(plot, :trust_promise, :cheated) == 1
}

test "an owl who is made to flee from an alarm that she sees through hasn't believed it" {
  tale = Tale(Plot {
    roles: [
      Role { species: :dog, nature: :greedy, start: :homeless },
      Role { species: :owl, nature: :wise },
    ],
  })

  alarm = tale.alternatives(0).first_where(choice => choice.act.deal.kind is :false_alarm)
    else panic("he could raise an alarm")
  alarmed = tale.insisting(0, alarm)
  fled = alarmed.insisting(1, alarmed.alternatives(1)[0])
  expect fled.end.lots[1].has(:cold)
  expect attach(fled, Moral { conduct: :heed_rumor, outcome: :lose_home })?.hero is none
}
