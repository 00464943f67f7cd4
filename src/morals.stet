// Decides whether a story proves a moral.
import ./animals { Species }
import ./conduct { Conduct }
import ./dealings { Act, Seat }
import ./evidence {
  costs_food, costs_home, doubts, is_given_or_taken, is_pretense, is_unrobbed, is_wary,
  leaves_in_peace, leaves_safe, spares_food, was_robbed,
}
import ./outcomes { Outcome }
import ./tales { Bar, Step, Tale }

pub data Moral { conduct: Conduct, outcome: Outcome }

pub fn Moral.sentence(self) -> Text { "Those who {@conduct.phrase} {@outcome.phrase}." }

// A story and a moral that it proves. The hero's conduct is the step at `at`.
pub type Fable {
  pub readonly tale: Tale,
  pub readonly moral: Moral,
  pub readonly hero: Seat,
  pub readonly at: Size,
}
  // The hero really behaves that way,
  claim @at < @tale.steps.size
  claim @tale.steps[@at].act() is some(act)
    and act.actor() == @hero
    and @moral.conduct.includes(act)
  // the outcome really follows,
  claim @moral.outcome.judge(@tale, @hero, @at) == :yes
  // and without that conduct it wouldn't have.
  claim @moral.outcome.judge(
    @tale.replayed(@at, Bar { seat: @hero, conduct: @moral.conduct }),
    @hero,
    @at,
  ) == :no
  // Nor does the outcome turn on different conduct of the hero's in a later dealing.
  claim every later in @at..@tale.steps.size {
    if is_later_dealing(@tale, @at, later) { not turns_on(@tale, later, @moral, @hero, @at) }
  }
  // What cheating can bring about has come before the dealing in which the hero goes on to cheat.
  claim if @moral.outcome is :disbelieved | :forsaken | :eat_well | :find_home | :make_enemy {
    is_shown_before_cheating(@tale, @at, @hero, @moral)
  }
  // Conduct isn't blamed for disbelief if anyone would have doubted the hero without it.
  claim if @moral.outcome is :disbelieved {
    every step in @tale.replayed(@at, Bar { seat: @hero, conduct: @moral.conduct }).steps[@at..] {
      not doubts(step, @hero)
    }
  }
  // Nor does it get the credit for help if anyone would have come to the hero's aid without it.
  claim if @moral.outcome is :find_help {
    every step in @tale.replayed(@at, Bar { seat: @hero, conduct: @moral.conduct }).steps[@at..] {
      if step.act() is some(Act { deal, move: :agree }) and deal.proposer == @hero {
        deal.kind is not :ask_food | :ask_shelter | :ask_rescue | :ask_mercy | :ask_protection
          | :offer_reward
      }
    }
  }
  // Nor is it blamed for a loss if a mishap would have taken the hero's food without it, unless the
  // hero loses food in that very dealing.
  claim if @moral.outcome is :lose_food {
    spares_food(@tale.replayed(@at, Bar { seat: @hero, conduct: @moral.conduct }), @hero, @at)
      or any later in @at..@tale.steps.size {
        costs_food(@tale, @hero, later) and not is_later_dealing(@tale, @at, later)
      }
  }
  // And without the conduct, nobody would have taken the hero's food either.
  claim if @moral.outcome is :lose_food {
    replay = @tale.replayed(@at, Bar { seat: @hero, conduct: @moral.conduct })
    is_unrobbed(replay, @hero, @at, replay.steps.size)
  }
  // What the hero gains or keeps is never measured from a basket that it has yet to divide.
  claim if @moral.outcome is :eat_well | :keep_goods and @tale.steps[@at].act() is some(act) {
    act.deal.kind is not :offer_shares or act.move is :propose | :hold_back | :agree | :refuse
  }
  // One who keeps what it has loses no roof from then on, and only food that it chooses to part
  // with.
  claim if @moral.outcome is :keep_goods { loses_nothing(@tale, @at, @hero) }
  // One who is said to trust or believe really does, each time that it behaves that way.
  claim if @moral.conduct is :trust_promise | :heed_rumor {
    every step in @tale.steps[@at..] {
      if step.breaks(Bar { seat: @hero, conduct: @moral.conduct }) { not is_wary(step) }
    }
  }
  // One who lives in safety ends free and unafraid, and the story never makes it a servant.
  claim if @moral.outcome is :live_in_safety { leaves_safe(@tale, @hero) }
  // Nobody threatens it again once its fear is over.
  claim if @moral.outcome is :live_in_safety { leaves_in_peace(@tale, @hero) }
  // Without the conduct, it would have been left in fear.
  claim if @moral.outcome is :live_in_safety {
    @tale.replayed(@at, Bar { seat: @hero, conduct: @moral.conduct }).end.lots[@hero].has(:fear)
  }

// Whether the dealing that's under way at the step `at` is over before the step `later`.
spec fn is_later_dealing(tale: Tale, at: Int, later: Int) -> Bool {
  any between, step in tale.steps { at < between <= later and step.before.question is none }
}

// Whether the dealing that the step `later` belongs to begins at the step `start`.
spec fn opens_dealing_of(tale: Tale, start: Int, later: Int) -> Bool {
  tale.steps[start].before.question is none and not is_later_dealing(tale, start, later)
}

// Whether the hero breaks its word, lies or bullies in this step, other than by that conduct.
spec fn is_other_wrong(step: Step, conduct: Conduct, hero: Seat) -> Bool {
  act = step.act() else return false
  is_wrong = match act.move {
    :betray => act.deal.kind is not :flatter
    :propose => act.deal.kind is :flatter | :lure | :false_alarm | :threaten
    else => false
  }

  is_wrong and act.actor() == hero and not conduct.includes(act)
}

spec fn is_first_other_wrong(
  tale: Tale,
  later: Int,
  conduct: Conduct,
  hero: Seat,
  at: Int,
) -> Bool {
  is_other_wrong(tale.steps[later], conduct, hero)
    and every between in at..later { not is_other_wrong(tale.steps[between], conduct, hero) }
}

// Whether the conduct and the outcome are both there, if the story is cut off before the dealing of
// the hero's first other wrong.
spec fn is_shown_before_cheating(tale: Tale, at: Size, hero: Seat, moral: Moral) -> Bool {
  every later in at..tale.steps.size {
    if is_first_other_wrong(tale, later, moral.conduct, hero, at) {
      any start in at + 1..=later {
        opens_dealing_of(tale, start, later)
          and moral.outcome.judge(tale.cut_off(start), hero, at) == :yes
      }
    }
  }
}

// Whether the hero keeps its roof from the step `at` on, and all the food that it doesn't give.
spec fn loses_nothing(tale: Tale, at: Size, hero: Seat) -> Bool {
  every later in at..tale.steps.size {
    not costs_home(tale, hero, later)
      and if costs_food(tale, hero, later) {
        tale.steps[later].act() is some(act) and act.is_gift_of(hero)
      }
  }
}

pub fn Fable.hero_species(self) -> Species { @tale.plot.roles[@hero].species }

// Whether the moral is about the star. With no star, any hero will do.
pub fn Fable.is_about(self, star: Species?) -> Bool { star is none or star == @hero_species() }

// How the story would have gone without the hero's conduct.
pub fn Fable.counterfactual(self) -> Tale {
  claim result.plot == @tale.plot and result.begins_with(@tale.steps[..@at])
  claim result.runs_its_course(
    @at,
    Bar { seat: @hero, conduct: @moral.conduct },
    @tale.steps[@at..],
  )
  claim @moral.outcome.judge(result, @hero, @at) == :no

  @tale.replayed(@at, Bar { seat: @hero, conduct: @moral.conduct })
}

// The morals that hang on the step at `at`, among those that are wanted.
pub fn fables_at(tale: Tale, at: Size, is_wanted: fn(Moral) -> Bool) -> List<Fable> {
  require at < tale.steps.size

  claim every fable in result { fable.tale == tale and is_wanted(fable.moral) }

  var fables = List<Fable>()
  act = tale.steps[at].act() else return fables
  if is_pretense(tale, at) { return fables }  // It shouldn't teach anyone what comes of helping.
  hero = act.actor()
  for conduct in Conduct.all {
    if not conduct.includes(act) or lacks_belief(tale, at, hero, conduct) { continue }
    outcomes = Outcome.all.filter(outcome => {
      moral = Moral { conduct, outcome }
      is_wanted(moral)
        and outcome.judge(tale, hero, at) is :yes
        and not (can_come_of_cheating(outcome) and cheats_first(tale, at, hero, moral))
        and not (outcome is :keep_goods and suffers_loss(tale, at, hero))
        and not (outcome is :eat_well | :keep_goods and divides_basket(act))
    })

    if outcomes.is_empty() { continue }  // Replaying is the slow part.

    replay = tale.replayed(at, Bar { seat: hero, conduct })
    for outcome in outcomes {
      moral = Moral { conduct, outcome }
      if outcome.judge(replay, hero, at) is not :no { continue }
      if outcome is :lose_food and was_robbed(replay, hero, at, replay.steps.size) { continue }

      // What's lost in the conduct's own dealing is lost by it, whatever flood would have come
      // later.
      dealing_end = end_of_dealing(tale, at)
      is_lost_on_the_spot = outcome is :lose_food and was_robbed(tale, hero, at, dealing_end)

      // Without this step, the claim on floods is proved only by a long search.
      prove if is_lost_on_the_spot {
        any later in at..tale.steps.size {
          costs_food(tale, hero, later) and not is_later_dealing(tale, at, later)
        }
      }

      if outcome.comes_anyway(replay, hero, at) and not is_lost_on_the_spot { continue }
      if has_nearer_cause(tale, at, act, moral, repeats_from: dealing_end) { continue }

      // If the same deal comes up again in the replay, it's the bar that decides it.
      if has_nearer_cause(replay, at, act, moral, repeats_from: replay.steps.size) { continue }
      fables.push(Fable { tale, moral, hero, at })
    }
  }

  fables
}

// Whether the conduct is to trust or believe, and the hero ever goes along without doing so.
fn lacks_belief(tale: Tale, at: Size, hero: Seat, conduct: Conduct) -> Bool {
  conduct is :trust_promise | :heed_rumor and tale.steps[at..].any(step => {
    step.act() is some(act) and act.actor() == hero and conduct.includes(act) and is_wary(step)
  })
}

fn can_come_of_cheating(outcome: Outcome) -> Bool {
  outcome is :disbelieved | :forsaken | :eat_well | :find_home | :make_enemy
}

// Whether the hero goes on to cheat, in a dealing that begins before the moral has been shown.
fn cheats_first(tale: Tale, at: Size, hero: Seat, moral: Moral) -> Bool {
  claim if not result { is_shown_before_cheating(tale, at, hero, moral) }

  var start = at
  for later in at..tale.steps.size {
    invariant at <= start <= later
    invariant every each in at..later { not is_other_wrong(tale.steps[each], moral.conduct, hero) }
    invariant start == at or (start < later and tale.steps[start].before.question is none)
    invariant every each in start + 1..later { tale.steps[each].before.question is not none }

    if tale.steps[later].before.question is none { start = later }
    act = tale.steps[later].act() else continue
    if act.actor() == hero and is_wrongdoing(act) and not moral.conduct.includes(act) {
      return start == at or moral.outcome.judge(tale.cut_off(start), hero, at) is not :yes
    }
  }

  false
}

// Flattery is one way to lie.
fn is_wrongdoing(act: Act) -> Bool {
  Conduct.break_word.includes(act) or Conduct.lie.includes(act) or Conduct.bully.includes(act)
}

// Whether the hero loses its home, or loses food to a trick, a threat or a mishap, from `at` on.
fn suffers_loss(tale: Tale, at: Size, hero: Seat) -> Bool {
  claim result == not loses_nothing(tale, at, hero)

  for later in at..tale.steps.size {
    proof is_given_or_taken(tale, hero, later)
    is_by_consent = tale.steps[later].act()?.deal.kind.manner is some(:request | :bargain)
    if costs_home(tale, hero, later) or (costs_food(tale, hero, later) and not is_by_consent) {
      return true
    }
  }

  false
}

// Whether the act shares the basket's food or takes it all. Its actor gains either way.
fn divides_basket(act: Act) -> Bool {
  act.deal.kind is :offer_shares and act.move is :keep_faith | :betray
}

// Whether the outcome turns on some other conduct of the hero's, in a later dealing. If a bully's
// loot tempts someone to lure him into a net, the story is about his greed and not his bullying.
// From the step `repeats_from` on, even the deed's own deal is a later dealing.
fn has_nearer_cause(tale: Tale, at: Size, deed: Act, moral: Moral, repeats_from: Size) -> Bool {
  claim if not result {
    every later in max(at, repeats_from)..tale.steps.size {
      not turns_on(tale, later, moral, deed.actor(), at)
    }
  }

  for later in at..tale.steps.size {
    is_same_dealing = later < repeats_from and tale.steps[later].act()?.deal == deed.deal
    if not is_same_dealing and turns_on(tale, later, moral, deed.actor(), at) { return true }
  }

  false
}

// Whether the step `later` is different conduct of the hero's, and the verdict on what follows the
// step `at` changes without it.
fn turns_on(tale: Tale, later: Size, moral: Moral, hero: Seat, at: Size) -> Bool {
  act = tale.steps[later].act() else return false
  if act.actor() != hero or moral.conduct.includes(act) { return false }
  conduct = conduct_in(act) else return false
  replay = tale.replayed(later, Bar { seat: hero, conduct })
  moral.outcome.judge(replay, hero, at) != moral.outcome.judge(tale, hero, at)
}

// The most telling conduct in an act. Asking for help doesn't count, since anyone in trouble does.
fn conduct_in(act: Act) -> Conduct? {
  Conduct.all.first_where(each => each is not :ask_help and each.includes(act))
}

// The first step after `at` that doesn't belong to the same dealing.
fn end_of_dealing(tale: Tale, at: Size) -> Size {
  claim result <= tale.steps.size
  claim every later in at..tale.steps.size {
    is_later_dealing(tale, at, later) == (result <= later)
  }

  for later in at + 1..tale.steps.size {
    if tale.steps[later].before.question is none { return later }
  }

  tale.steps.size
}

// Attaches the moral to the story, if the story proves it of the star. Since a bar holds to the end
// of a story, it's the latest step that passes the test which made the difference.
pub fn attach(tale: Tale, moral: Moral, star: Species? = none) -> Fable? {
  claim if result is some(fable) { fable.tale == tale and fable.moral == moral }

  for at in reverse 0..tale.steps.size {
    if fables_at(tale, at, each => each == moral).first() is some(fable) and fable.is_about(star) {
      return fable
    }
  }

  none
}

// The moral of a story that a listener has changed at the step `changed`. It's the one that was
// ordered if that still holds, or else the most telling one. Each is about the star if it can be.
pub fn admit(tale: Tale, ordered: Moral, changed: Size, star: Species?) -> Fable? {
  claim if result is some(fable) { fable.tale == tale }

  attach(tale, ordered, star)
    else attach(tale, ordered)
    else most_telling(tale, changed, star)
    else most_telling(tale, changed, none)
}

// The most telling moral about the star, preferably one that hangs on the step `changed`.
fn most_telling(tale: Tale, changed: Size, star: Species?) -> Fable? {
  claim if result is some(fable) { fable.tale == tale }

  var fables = List<Fable>()
  for at in reverse 0..tale.steps.size {
    invariant every each in fables { each.tale == tale }

    // As in `attach`, a moral hangs on the latest step that will bear it.
    found = fables_at(tale, at, moral => not fables.any(fable => fable.moral == moral))
    for fable in found {
      if fable.is_about(star) { fables.push(fable) }
    }
  }

  fables.min_by(fable => (fable.at != changed, Int(fable.moral.outcome), Int(fable.moral.conduct)))
}
