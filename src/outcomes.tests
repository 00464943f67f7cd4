import ./animals { Nature }
import ./conduct { Conduct }
import ./helpers { fables_in }
import ./ledgers { Account, histories }
import ./morals { Fable }
import ./plots { Mishap, Plot, Role, Start }
import ./samples {
  AnyTale, assorted_tales, flood_tales, fox_and_crow, freed_and_protected, lion_and_mouse,
  sheep_and_protector,
}
import ./telling

fn befell(tale: Tale, hero: Seat) -> List<Outcome> {
  Outcome.all.filter(outcome => outcome.judge(tale, hero, 0) is :yes)
}

test "what became of the fox and the crow" {
  tale = Tale(fox_and_crow())
  expect befell(tale, 0) == [:keep_freedom, :keep_goods, :eat_well, :make_enemy]
  expect befell(tale, 1) == [:lose_food, :keep_freedom, :go_hungry, :cheated]
}

test "what became of the lion and the mouse" {
  tale = Tale(lion_and_mouse())
  expect befell(tale, 0) == [:find_help, :go_free, :keep_goods, :win_friend]
  expect befell(tale, 1) == [:find_help, :go_free, :keep_goods, :win_friend]
}

test "a protector who keeps you for a servant is no help" {
  expect befell(Tale(sheep_and_protector()), 0) == [:lose_freedom, :forsaken, :keep_goods, :cheated]
}

test "one who was never in trouble has neither found help nor gone without it" {
  tale = Tale(sheep_and_protector())
  expect Outcome.find_help.judge(tale, 2, 0) == :moot
  expect Outcome.find_help.judge(tale, 0, 0) == :no
  expect Outcome.lose_freedom.judge(tale, 0, 3) == :moot
}

test "one who is bullied and then protected has nothing to fear only in the end" {
  tale = Tale(freed_and_protected())
  afraid =
    tale.steps.find_where(step => step.before.scene.lots[0].has(:fear)) else panic("she is bullied")
  expect Outcome.live_in_fear.judge(tale, 0, 0) == :no
  expect Outcome.live_in_fear.otherwise_in(tale, 0, 0) == "have had nothing to fear in the end"
  expect Outcome.live_in_fear.otherwise_in(tale, 0, afraid) == "have had nothing to fear"
}

// What a listener would say of an outcome, from one animal's history: whether it came about after
// the first `from` lines, and whether the animal was plainly spared it or missed it.
fn listeners_view(outcome: Outcome, history: [Account], from: Size) -> (Bool, Bool) {
  (first, last) = (history[from], history[history.size - 1])
  news = history[from + 1..].flat_map(account => account.news)
  had = Trouble.all.filter(trouble => history[from..].any(each => each.troubles().has(trouble)))
  has = last.troubles()
  was_unfree = had.has(:net) or had.has(:servitude)
  had_house = first.own_house() is not none
  lost_house = had_house and last.own_house() != first.own_house()
  match outcome {
    :lose_freedom => (first.is_free() and not last.is_free(), first.is_free() and last.is_free())
    :keep_freedom => (not was_unfree, first.is_free() and not last.is_free())
    :go_free => (was_unfree and last.is_free(), not last.is_free())
    :lose_home => (lost_house, had_house and not lost_house)
    :left_in_cold => either(has.has(:cold))
    :find_home => (had.has(:cold) and not has.has(:cold), has.has(:cold))
    :lose_food => {
      is_poorer = last.food < first.food and news.has(:robbed)
      (is_poorer, first.food > 0 and not is_poorer)
    }
    :keep_goods => {
      kept_food = history[from..].all(account => account.food >= first.food)
      (
        kept_food and not lost_house and (first.food > 0 or had_house),
        last.food < first.food or lost_house,
      )
    }
    :go_hungry => either(last.food == 0)
    :eat_well => either(last.food > first.food)
    :live_in_fear => either(has.has(:fear))
    :live_in_safety => {
      was_enslaved = history.any(account => account.news.has(:enslaved))
      is_rid = had.has(:fear) and not has.has(:fear) and not ends_with_a_threat(history)
      (is_rid and last.is_free() and not was_enslaved, has.has(:fear))
    }
    :find_help => {
      is_helped = last.is_free() and honest_help(history[from + 1..]).any(need => not has.has(need))
      (is_helped, not is_helped and not has.is_empty())
    }
    :forsaken => (has.any(trouble => news.has(:denied(trouble))), has.is_empty())
    :disbelieved => (news.has(:called_a_liar), not news.has(:doubted) and not last.is_known_cheat)
    :cheated => either(news.has(:cheated))
    :win_friend => {
      won = last.friends.difference(first.friends)
      oppressors = [last.bully, last.master]
      (won.any(one => not news.has(:let_down_by(one)) and not oppressors.has(one)), won.is_empty())
    }
    :make_enemy => {
      made = last.enemies.difference(first.enemies)
      (made.any(one => not news.has(:forgiven_by(one))), made.is_empty())
    }
  }
}

// The troubles that an animal was helped with, without being cheated in the very next line.
fn honest_help(history: [Account]) -> List<Trouble> {
  var needs = List<Trouble>()
  for at, account in history {
    if history.get(at + 1) is some(next) and next.news.has(:cheated) { continue }
    needs.append(Trouble.all.filter(need => account.news.has(:granted(need))))
  }

  needs
}

// Whether the last that's heard of bullies is a threat, and not a spell of fear.
fn ends_with_a_threat(history: [Account]) -> Bool {
  latest = history.last_where(account => account.bully is not none or account.news.has(:threatened))
  latest is some(account) and account.bully is none
}

fn either(is_so: Bool) -> (Bool, Bool) { (is_so, not is_so) }

// Expects every verdict on the story to be the listener's, and adds those given to `seen`.
fn compare_verdicts(tale: Tale, edit seen: Set<(Outcome, Verdict)>) {
  for hero, history in histories(tale) {
    for from in 0..=tale.steps.size {
      for outcome in Outcome.all {
        given = outcome.judge(tale, hero, from)
        (came, was_spared) = listeners_view(outcome, history, from)
        expect (outcome, given is :yes, given is :no) == (outcome, came, was_spared)
        seen.add((outcome, given))
      }
    }
  }
}

test "every verdict on a drawn story is the one that a listener would give" (any_tale: AnyTale) {
  var seen = Set<(Outcome, Verdict)>()
  compare_verdicts(any_tale.tale(), edit seen)
}

test "a listener agrees with him over stories in which every outcome comes, and fails to" {
  var seen = Set<(Outcome, Verdict)>()
  for tale in assorted_tales() { compare_verdicts(tale, edit seen) }
  for outcome in Outcome.all {
    expect seen.has((outcome, :yes)) and seen.has((outcome, :no))
  }
}

// The words by which a listener knows that an animal does wrong, and what the wrong is called.
const wrongs: List<(Text, List<Conduct>)> = [
  ("How splendid you look!", [:flatter, :lie]),
  ("There was no such cart.", [:lie]),
  ("There were no hunters.", [:lie]),
  ("you'll never sleep easy again", [:bully]),
  ("But no sooner was", [:break_word]),
  ("What I protect, I own", [:break_word]),
  ("Your reward?", [:break_word]),
  ("because I say so", [:break_word]),
]

// How many lines come before the dealing in which the hero goes on to do some other wrong, if any.
fn lines_before_other_wrong(fable: Fable) -> Size? {
  var dealing_start = 0
  for at, step in fable.tale.steps {
    act = step.act() else continue
    if act.move is :propose { dealing_start = at }
    line = telling.step_text(fable.tale.plot, step)
    is_other_wrong =
      wrongs.any(((words, names)) => line.contains(words) and not names.has(fable.moral.conduct))
    if at > fable.at and act.actor() == fable.hero and is_other_wrong { return dealing_start }
  }

  none
}

const fruits_of_cheating: List<Outcome> = [
  :disbelieved,
  :forsaken,
  :eat_well,
  :find_home,
  :make_enemy,
]

// Expects a listener who leaves before the hero's other wrongs to have heard each moral's conduct
// and outcome. Returns the outcomes of the morals for which that listener has to leave early.
fn check_before_other_wrongs(tale: Tale) -> List<Outcome> {
  var outcomes = List<Outcome>()
  for fable in fables_in(tale, moral => fruits_of_cheating.has(moral.outcome)) {
    heard = lines_before_other_wrong(fable) else continue
    expect fable.at < heard
    history = copy histories(tale)[fable.hero][..=heard]
    (came, _) = listeners_view(fable.moral.outcome, history, fable.at)
    expect came
    outcomes.push(fable.moral.outcome)
  }

  outcomes
}

test "a drawn story shows its moral before the hero goes on to cheat" (any_tale: AnyTale) {
  _ = check_before_other_wrongs(any_tale.tale())
}

// A Crow takes both shares, and a flood takes them from her. She's made to beg before she tries
// flattery. Left to itself, an animal goes last to those who would doubt it.
fn doubted_and_then_lying() -> Tale {
  tale = Tale(Plot {
    roles: [
      Role { species: :crow, nature: :greedy },
      Role { species: :ant, nature: :thrifty, start: :well_stocked },
      Role { species: :sheep, nature: :idle, start: :well_stocked },
    ],
    has_basket: true,
    mishap: Mishap { kind: :flood, victim: 0 },
  })

  plea = tale.alternatives(4).first_where(choice => choice.act.deal.kind is :ask_food)
    else panic("she could ask for food")
  tale.insisting(4, plea)
}

test "each outcome that cheating can bring comes before the cheating, and its moral then stands" {
  tales = assorted_tales() + [doubted_and_then_lying()]
  outcomes = tales.flat_map(tale => check_before_other_wrongs(tale))
  expect Set.of(outcomes) == Set.of(fruits_of_cheating)
}

// Expects a listener to hear of no loss to a hero who is said to keep what it has. Returns the
// histories of those heroes, from the conduct on.
fn check_keepers(tale: Tale) -> List<List<Account>> {
  var kept = List<List<Account>>()
  for fable in fables_in(tale, moral => moral.outcome is :keep_goods) {
    history = copy histories(tale)[fable.hero][fable.at..]
    for line in 1..history.size {
      expect not history[line].news.any(news => news is :robbed | :flooded | :evicted)
      expect history[line].house is not none or history[line - 1].house is none
    }

    kept.push(history)
  }

  kept
}

test "in a drawn story, nothing is taken from one who keeps what it has" (any_tale: AnyTale) {
  _ = check_keepers(any_tale.tale())
}

test "one who keeps what it has may part with food, but never has it or a roof taken" {
  expect not (assorted_tales() + flood_tales()).flat_map(tale => check_keepers(tale)).is_empty()

  // In these the Wolf shares the basket, pays for a servant, and gives the Sheep a pie.
  for (wolf_nature, wolf_start, sheep_nature, sheep_start) in [
    (Nature.wise, Start.hungry, Nature.fierce, Start.homeless),
    (:proud, :settled, :idle, :well_stocked),
    (:proud, :settled, :idle, :menaced_by(0)),
  ] {
    kept = check_keepers(Tale(Plot {
      roles: [
        Role { species: :wolf, nature: wolf_nature, start: wolf_start },
        Role { species: :sheep, nature: sheep_nature, start: sheep_start },
      ],
      has_basket: true,
      mishap: Mishap { kind: :flood, victim: 1 },
    }))

    expect kept.any(history => history.any(each => each.food > history[history.size - 1].food))
  }
}
