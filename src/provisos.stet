// What some outcomes and kinds of conduct need, on top of what every moral does in morals.stet.
// The checks come first, and then the spec functions that they're proved to meet.
import ./conduct { Conduct }
import ./dealings { Act, Seat }
import ./evidence {
  costs_food, costs_home, doubts, end_of_dealing, is_given_or_taken, is_later_dealing, is_pretense,
  is_unrobbed, is_wary, leaves_in_peace, leaves_safe, spares_food, was_robbed,
}
import ./morals { Moral }
import ./outcomes { Outcome }
import ./plots { Mishap }
import ./tales { Bar, Step, Tale }

// What each conduct adds. The hero behaves that way in the step at `at`.
pub fn conduct_counts(conduct: Conduct, tale: Tale, hero: Seat, at: Size) -> Bool {
  claim if result { meets_conduct_provisos(conduct, tale, hero, at) }

  match conduct {
    :help => not is_pretense(tale, at)
    :trust_promise | :heed_rumor => not goes_along_warily(conduct, tale, hero, at)
    else => true
  }
}

// What each outcome adds, where the story alone can settle it. These are apart from the next
// function's so that a story that fails them costs no replay.
pub fn story_allows(moral: Moral, tale: Tale, hero: Seat, at: Size) -> Bool {
  match moral.outcome {
    :keep_goods => not suffers_loss(tale, hero, at) and not divides_basket(tale.steps[at])
    :eat_well => not does_wrong_first(moral, tale, hero, at) and not divides_basket(tale.steps[at])
    :disbelieved | :forsaken | :find_home | :make_enemy =>
      not does_wrong_first(moral, tale, hero, at)
    else => true
  }
}

// What each outcome adds, where that takes the replay. Though the outcome is judged not to have
// come in it, a listener mustn't be able to say "but that happened anyway".
pub fn replay_allows(outcome: Outcome, tale: Tale, replay: Tale, hero: Seat, at: Size) -> Bool {
  match outcome {
    :find_help => not replay.steps[at..].any(step => is_aided(step, hero))
    // What's lost in the conduct's own dealing is lost by it, whatever flood would have come later.
    :lose_food => not was_robbed(replay, hero, at, replay.steps.size)
      and (is_robbed_on_the_spot(tale, hero, at) or not is_flooded(replay, hero, at))
    else => true
  }
}

// Whether the hero ever behaves this way, from `at` on, without taking the other at its word.
fn goes_along_warily(conduct: Conduct, tale: Tale, hero: Seat, at: Size) -> Bool {
  tale.steps[at..].any(step => {
    step.act() is some(act) and act.actor() == hero and conduct.includes(act) and is_wary(step)
  })
}

// Whether the hero loses its home, or loses food to a trick, a threat or a mishap, from `at` on.
fn suffers_loss(tale: Tale, hero: Seat, at: Size) -> Bool {
  claim result == not loses_nothing(tale, hero, at)

  for later in at..tale.steps.size {
    proof is_given_or_taken(tale, hero, later)
    is_by_consent = tale.steps[later].act()?.deal.kind.manner is some(:request | :bargain)
    if costs_home(tale, hero, later) or (costs_food(tale, hero, later) and not is_by_consent) {
      return true
    }
  }

  false
}

// Whether the step shares the basket's food or takes it all. Its actor gains either way.
fn divides_basket(step: Step) -> Bool {
  step.act() is some(Act { deal, move: :keep_faith | :betray }) and deal.kind is :offer_shares
}

// Whether the hero goes on to do some other wrong, in a dealing that begins before the moral has
// been shown. That wrong, and not the conduct, could then be what brought the outcome.
fn does_wrong_first(moral: Moral, tale: Tale, hero: Seat, at: Size) -> Bool {
  claim if not result { is_shown_before_other_wrongs(moral, tale, hero, at) }

  var start = at
  for later in at..tale.steps.size {
    invariant at <= start <= later
    invariant every each in at..later { not is_other_wrong(tale.steps[each], moral.conduct, hero) }
    invariant start == at or (start < later and tale.steps[start].before.question is none)
    invariant every each in start + 1..later { tale.steps[each].before.question is not none }

    if tale.steps[later].before.question is none { start = later }
    act = tale.steps[later].act() else continue
    if act.actor() == hero and is_wrongdoing(act) and not moral.conduct.includes(act) {
      return start == at or moral.outcome.judge(tale.cut_off(start), hero, at) is not :yes
    }
  }

  false
}

// Whether the act breaks a promise, lies or bullies. Flattery is one way to lie.
fn is_wrongdoing(act: Act) -> Bool {
  Conduct.break_word.includes(act) or Conduct.lie.includes(act) or Conduct.bully.includes(act)
}

// Whether this step gives the hero help of any kind, even if it's paid for or won't last.
fn is_aided(step: Step, hero: Seat) -> Bool {
  some(Act { deal, move: :agree }) = step.act() else return false
  deal.proposer == hero and (deal.kind.manner is :request or deal.kind is :offer_reward)
}

fn is_robbed_on_the_spot(tale: Tale, hero: Seat, at: Size) -> Bool {
  claim if result { loses_food_in_dealing(tale, hero, at) }

  was_robbed(tale, hero, at, end_of_dealing(tale, at))
}

fn is_flooded(tale: Tale, hero: Seat, from: Size) -> Bool {
  claim if not result { spares_food(tale, hero, from) }

  tale.steps[from..].any(step => step.event == :mishap(Mishap { kind: :flood, victim: hero }))
}

// One who is said to trust or believe really does, each time that it behaves that way.
pub spec fn meets_conduct_provisos(conduct: Conduct, tale: Tale, hero: Seat, at: Size) -> Bool {
  conduct is not :trust_promise | :heed_rumor or every step in tale.steps[at..] {
    if step.breaks(Bar { seat: hero, conduct }) { not is_wary(step) }
  }
}

// What holds of every Fable with each outcome. `Outcome.judge` itself sees to the parts on doubt
// and on safety, so the checks above don't.
pub spec fn meets_outcome_provisos(
  moral: Moral,
  tale: Tale,
  replay: Tale,
  hero: Seat,
  at: Size,
) -> Bool {
  match moral.outcome {
    :lose_food => is_unrobbed(replay, hero, at, replay.steps.size)
      and (loses_food_in_dealing(tale, hero, at) or spares_food(replay, hero, at))
    :keep_goods => loses_nothing(tale, hero, at) and not has_basket_in_hand(tale.steps[at])
    :eat_well =>
      is_shown_before_other_wrongs(moral, tale, hero, at) and not has_basket_in_hand(tale.steps[at])
    :forsaken | :find_home | :make_enemy => is_shown_before_other_wrongs(moral, tale, hero, at)
    :disbelieved => is_shown_before_other_wrongs(moral, tale, hero, at)
      and every step in replay.steps[at..] { not doubts(step, hero) }
    :find_help => gets_no_aid(replay, hero, at)
    :live_in_safety =>
      leaves_safe(tale, hero) and leaves_in_peace(tale, hero) and replay.end.lots[hero].has(:fear)
    else => true
  }
}

// Whether the hero loses food between the step `at` and the end of its dealing.
spec fn loses_food_in_dealing(tale: Tale, hero: Seat, at: Size) -> Bool {
  any later in at..tale.steps.size {
    costs_food(tale, hero, later) and not is_later_dealing(tale, at, later)
  }
}

// Whether the hero keeps its roof from the step `at` on, and all the food that it doesn't give.
spec fn loses_nothing(tale: Tale, hero: Seat, at: Size) -> Bool {
  every later in at..tale.steps.size {
    not costs_home(tale, hero, later)
      and if costs_food(tale, hero, later) {
        tale.steps[later].act() is some(act) and act.is_gift_of(hero)
      }
  }
}

// Whether the step's actor holds a basket that it has yet to divide.
spec fn has_basket_in_hand(step: Step) -> Bool {
  step.act() is some(act)
    and act.deal.kind is :offer_shares
    and act.move is not :propose | :hold_back | :agree | :refuse
}

// Whether nobody comes to the hero's aid, from the step `at` on.
spec fn gets_no_aid(tale: Tale, hero: Seat, at: Size) -> Bool {
  every step in tale.steps[at..] {
    if step.act() is some(Act { deal, move: :agree }) and deal.proposer == hero {
      deal.kind is not :ask_food | :ask_shelter | :ask_rescue | :ask_mercy | :ask_protection
        | :offer_reward
    }
  }
}

// Whether the conduct and the outcome are both there, if the story is cut off before the dealing of
// the hero's first other wrong.
spec fn is_shown_before_other_wrongs(moral: Moral, tale: Tale, hero: Seat, at: Size) -> Bool {
  every later in at..tale.steps.size {
    if is_first_other_wrong(tale, later, moral.conduct, hero, at) {
      any start in at + 1..=later {
        opens_dealing_of(tale, start, later)
          and moral.outcome.judge(tale.cut_off(start), hero, at) == :yes
      }
    }
  }
}

spec fn is_first_other_wrong(
  tale: Tale,
  later: Int,
  conduct: Conduct,
  hero: Seat,
  at: Int,
) -> Bool {
  is_other_wrong(tale.steps[later], conduct, hero)
    and every between in at..later { not is_other_wrong(tale.steps[between], conduct, hero) }
}

// Whether the hero breaks its word, lies or bullies in this step, other than by that conduct.
spec fn is_other_wrong(step: Step, conduct: Conduct, hero: Seat) -> Bool {
  act = step.act() else return false
  is_wrong = match act.move {
    :betray => act.deal.kind is not :flatter
    :propose => act.deal.kind is :flatter | :lure | :false_alarm | :threaten
    else => false
  }

  is_wrong and act.actor() == hero and not conduct.includes(act)
}

// Whether the dealing that the step `later` belongs to begins at the step `start`.
spec fn opens_dealing_of(tale: Tale, start: Int, later: Int) -> Bool {
  tale.steps[start].before.question is none and not is_later_dealing(tale, start, later)
}
