import ./ledgers { Account, histories }
import ./samples {
  AnyTale, assorted_tales, fox_and_crow, freed_and_protected, lion_and_mouse, sheep_and_protector,
}

fn befell(tale: Tale, hero: Seat) -> List<Outcome> {
  Outcome.all.filter(outcome => outcome.judge(tale, hero, 0) is :yes)
}

test "what became of the fox and the crow" {
  tale = Tale(fox_and_crow())
  expect befell(tale, 0) == [:keep_freedom, :keep_goods, :eat_well, :make_enemy]
  expect befell(tale, 1) == [:lose_food, :keep_freedom, :go_hungry, :cheated]
}

test "what became of the lion and the mouse" {
  tale = Tale(lion_and_mouse())
  expect befell(tale, 0) == [:find_help, :go_free, :keep_goods, :win_friend]
  expect befell(tale, 1) == [:find_help, :go_free, :keep_goods, :win_friend]
}

test "a protector who keeps you for a servant is no help" {
  expect befell(Tale(sheep_and_protector()), 0) == [:lose_freedom, :forsaken, :keep_goods, :cheated]
}

test "one who was never in trouble has neither found help nor gone without it" {
  tale = Tale(sheep_and_protector())
  expect Outcome.find_help.judge(tale, 2, 0) == :moot
  expect Outcome.find_help.judge(tale, 0, 0) == :no
  expect Outcome.lose_freedom.judge(tale, 0, 3) == :moot
}

test "one who is bullied and then protected has nothing to fear only in the end" {
  tale = Tale(freed_and_protected())
  afraid =
    tale.steps.find_where(step => step.before.scene.lots[0].has(:fear)) else panic("she is bullied")
  expect Outcome.live_in_fear.judge(tale, 0, 0) == :no
  expect Outcome.live_in_fear.otherwise_in(tale, 0, 0) == "have had nothing to fear in the end"
  expect Outcome.live_in_fear.otherwise_in(tale, 0, afraid) == "have had nothing to fear"
}

// What a listener would say of an outcome, from one animal's history: whether it came about after
// the first `from` lines, and whether the animal was plainly spared it or missed it.
pub fn listeners_view(outcome: Outcome, history: [Account], from: Size) -> (Bool, Bool) {
  (first, last) = (history[from], history[history.size - 1])
  news = history[from + 1..].flat_map(account => account.news)
  had = Trouble.all.filter(trouble => history[from..].any(each => each.troubles().has(trouble)))
  has = last.troubles()
  was_unfree = had.has(:net) or had.has(:servitude)
  had_house = first.own_house() is not none
  lost_house = had_house and last.own_house() != first.own_house()
  match outcome {
    :lose_freedom => (first.is_free() and not last.is_free(), first.is_free() and last.is_free())
    :keep_freedom => (not was_unfree, first.is_free() and not last.is_free())
    :go_free => (was_unfree and last.is_free(), not last.is_free())
    :lose_home => (lost_house, had_house and not lost_house)
    :left_in_cold => either(has.has(:cold))
    :find_home => (had.has(:cold) and not has.has(:cold), has.has(:cold))
    :lose_food => {
      is_poorer = last.food < first.food and news.has(:robbed)
      (is_poorer, first.food > 0 and not is_poorer)
    }
    :keep_goods => {
      kept_food = history[from..].all(account => account.food >= first.food)
      (
        kept_food and not lost_house and (first.food > 0 or had_house),
        last.food < first.food or lost_house,
      )
    }
    :go_hungry => either(last.food == 0)
    :eat_well => either(last.food > first.food)
    :live_in_fear => either(has.has(:fear))
    :live_in_safety => {
      was_enslaved = history.any(account => account.news.has(:enslaved))
      is_rid = had.has(:fear) and not has.has(:fear) and not ends_with_a_threat(history)
      (is_rid and last.is_free() and not was_enslaved, has.has(:fear))
    }
    :find_help => {
      is_helped = last.is_free() and honest_help(history[from + 1..]).any(need => not has.has(need))
      (is_helped, not is_helped and not has.is_empty())
    }
    :forsaken => (has.any(trouble => news.has(:denied(trouble))), has.is_empty())
    :disbelieved => (news.has(:called_a_liar), not news.has(:doubted) and not last.is_known_cheat)
    :cheated => either(news.has(:cheated))
    :win_friend => {
      won = last.friends.difference(first.friends)
      oppressors = [last.bully, last.master]
      (won.any(one => not news.has(:let_down_by(one)) and not oppressors.has(one)), won.is_empty())
    }
    :make_enemy => {
      made = last.enemies.difference(first.enemies)
      (made.any(one => not news.has(:forgiven_by(one))), made.is_empty())
    }
  }
}

// The troubles that an animal was helped with, without being cheated in the very next line.
fn honest_help(history: [Account]) -> List<Trouble> {
  var needs = List<Trouble>()
  for at, account in history {
    if history.get(at + 1) is some(next) and next.news.has(:cheated) { continue }
    needs.append(Trouble.all.filter(need => account.news.has(:granted(need))))
  }

  needs
}

// Whether the last that's heard of bullies is a threat, and not a spell of fear.
fn ends_with_a_threat(history: [Account]) -> Bool {
  latest = history.last_where(account => account.bully is not none or account.news.has(:threatened))
  latest is some(account) and account.bully is none
}

fn either(is_so: Bool) -> (Bool, Bool) { (is_so, not is_so) }

// Expects every verdict on the story to be the listener's, and adds those given to `seen`.
fn compare_verdicts(tale: Tale, edit seen: Set<(Outcome, Verdict)>) {
  for hero, history in histories(tale) {
    for from in 0..=tale.steps.size {
      for outcome in Outcome.all {
        given = outcome.judge(tale, hero, from)
        (came, was_spared) = listeners_view(outcome, history, from)
        expect (outcome, given is :yes, given is :no) == (outcome, came, was_spared)
        seen.add((outcome, given))
      }
    }
  }
}

test "every verdict on a drawn story is the one that a listener would give" (any_tale: AnyTale) {
  var seen = Set<(Outcome, Verdict)>()
  compare_verdicts(any_tale.tale(), edit seen)
}

test "a listener agrees with him over stories in which every outcome comes, and fails to" {
  var seen = Set<(Outcome, Verdict)>()
  for tale in assorted_tales() { compare_verdicts(tale, edit seen) }
  for outcome in Outcome.all {
    expect seen.has((outcome, :yes)) and seen.has((outcome, :no))
  }
}
