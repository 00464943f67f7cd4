// Decides whether a story proves a moral. What every moral needs is here, and what some outcomes
// and kinds of conduct add is in provisos.stet.
import ./animals { Species }
import ./conduct { Conduct }
import ./dealings { Act, Seat }
import ./evidence { end_of_dealing, is_later_dealing }
import ./outcomes { Outcome }
import ./provisos
import ./tales { Bar, Tale }

pub data Moral { conduct: Conduct, outcome: Outcome }

pub fn Moral.sentence(self) -> Text { "Those who {@conduct.phrase} {@outcome.phrase}." }

// A story and a moral that it proves. The hero's conduct is the step at `at`.
pub type Fable {
  pub readonly tale: Tale,
  pub readonly moral: Moral,
  pub readonly hero: Seat,
  pub readonly at: Size,
}
  // The hero really behaves that way,
  claim @at < @tale.steps.size
  claim @tale.steps[@at].act() is some(act)
    and act.actor() == @hero
    and @moral.conduct.includes(act)
  // the outcome really follows,
  claim @moral.outcome.judge(@tale, @hero, @at) == :yes
  // and without that conduct it wouldn't have.
  claim @moral.outcome.judge(replay_without(@moral.conduct, @tale, @hero, @at), @hero, @at) == :no
  // Nor does the outcome turn on different conduct of the hero's in a later dealing.
  claim every later in @at..@tale.steps.size {
    if is_later_dealing(@tale, @at, later) { not turns_on(@tale, later, @moral, @hero, @at) }
  }
  // Whatever its own conduct and outcome add holds too.
  claim provisos.meets_conduct_provisos(@moral.conduct, @tale, @hero, @at)
  claim provisos.meets_outcome_provisos(
    @moral,
    @tale,
    replay_without(@moral.conduct, @tale, @hero, @at),
    @hero,
    @at,
  )

// The replay: how the story would have gone with the hero barred from the conduct, from `at` on.
fn replay_without(conduct: Conduct, tale: Tale, hero: Seat, at: Size) -> Tale {
  tale.replayed(at, Bar { seat: hero, conduct })
}

pub fn Fable.hero_species(self) -> Species { @tale.plot.roles[@hero].species }

// Whether the moral is about the star. With no star, any hero will do.
pub fn Fable.is_about(self, star: Species?) -> Bool { star is none or star == @hero_species() }

// How the story would have gone without the hero's conduct.
pub fn Fable.counterfactual(self) -> Tale {
  claim result.plot == @tale.plot and result.begins_with(@tale.steps[..@at])
  claim result.runs_its_course(
    @at,
    Bar { seat: @hero, conduct: @moral.conduct },
    @tale.steps[@at..],
  )
  claim @moral.outcome.judge(result, @hero, @at) == :no

  replay_without(@moral.conduct, @tale, @hero, @at)
}

// The morals that hang on the step at `at`, among those that are wanted.
pub fn fables_at(tale: Tale, at: Size, is_wanted: fn(Moral) -> Bool) -> List<Fable> {
  require at < tale.steps.size

  claim every fable in result {
    fable.tale == tale and fable.at == at and is_wanted(fable.moral)
  }

  var fables = List<Fable>()
  act = tale.steps[at].act() else return fables
  hero = act.actor()
  for conduct in Conduct.all {
    if not conduct.includes(act) or not provisos.conduct_counts(conduct, tale, hero, at) {
      continue
    }

    outcomes = Outcome.all.filter(outcome => {
      moral = Moral { conduct, outcome }
      is_wanted(moral)
        and outcome.judge(tale, hero, at) is :yes
        and provisos.story_allows(moral, tale, hero, at)
    })

    if outcomes.is_empty() { continue }  // Replaying is the slow part.

    replay = replay_without(conduct, tale, hero, at)
    for outcome in outcomes {
      moral = Moral { conduct, outcome }
      is_proved = outcome.judge(replay, hero, at) is :no
        and provisos.replay_allows(outcome, tale, replay, hero, at)
        and is_nearest_cause(tale, replay, at, act, moral)
      if is_proved { fables.push(Fable { tale, moral, hero, at }) }
    }
  }

  fables
}

// Whether no later conduct of the hero's decides the outcome, in the story or in the replay. If the
// deed's own deal comes up again in the replay, it's the bar that decides it.
fn is_nearest_cause(tale: Tale, replay: Tale, at: Size, deed: Act, moral: Moral) -> Bool {
  claim if result {
    every later in at..tale.steps.size {
      if is_later_dealing(tale, at, later) { not turns_on(tale, later, moral, deed.actor(), at) }
    }
  }

  not has_nearer_cause(tale, at, deed, moral, repeats_from: end_of_dealing(tale, at))
    and not has_nearer_cause(replay, at, deed, moral, repeats_from: replay.steps.size)
}

// Whether the outcome turns on some other conduct of the hero's, in a later dealing. If a bully's
// loot tempts someone to lure him into a net, the story is about his greed and not his bullying.
// From the step `repeats_from` on, even the deed's own deal is a later dealing.
fn has_nearer_cause(tale: Tale, at: Size, deed: Act, moral: Moral, repeats_from: Size) -> Bool {
  claim if not result {
    every later in max(at, repeats_from)..tale.steps.size {
      not turns_on(tale, later, moral, deed.actor(), at)
    }
  }

  for later in at..tale.steps.size {
    is_same_dealing = later < repeats_from and tale.steps[later].act()?.deal == deed.deal
    if not is_same_dealing and turns_on(tale, later, moral, deed.actor(), at) { return true }
  }

  false
}

// Whether the step `later` is different conduct of the hero's, and the verdict on what follows the
// step `at` changes without it.
fn turns_on(tale: Tale, later: Size, moral: Moral, hero: Seat, at: Size) -> Bool {
  act = tale.steps[later].act() else return false
  if act.actor() != hero or moral.conduct.includes(act) { return false }
  conduct = conduct_in(act) else return false
  replay = replay_without(conduct, tale, hero, later)
  moral.outcome.judge(replay, hero, at) != moral.outcome.judge(tale, hero, at)
}

// The most telling conduct in an act. Asking for help doesn't count, since anyone in trouble does.
fn conduct_in(act: Act) -> Conduct? {
  Conduct.all.first_where(each => each is not :ask_help and each.includes(act))
}

// Attaches the moral to the story, if the story proves it of the star. Since a bar holds to the end
// of a story, it's the latest step that passes the test which made the difference.
pub fn attach(tale: Tale, moral: Moral, star: Species? = none) -> Fable? {
  claim if result is some(fable) { fable.tale == tale and fable.moral == moral }

  for at in reverse 0..tale.steps.size {
    if fables_at(tale, at, each => each == moral).first() is some(fable) and fable.is_about(star) {
      return fable
    }
  }

  none
}

// The moral of a story that a listener has changed at the step `changed`. It's the one that was
// ordered if that still holds, or else the most telling one. Each is about the star if it can be.
pub fn admit(tale: Tale, ordered: Moral, changed: Size, star: Species?) -> Fable? {
  claim if result is some(fable) { fable.tale == tale }

  attach(tale, ordered, star)
    else attach(tale, ordered)
    else most_telling(tale, changed, star)
    else most_telling(tale, changed, none)
}

// The most telling moral about the star, preferably one that hangs on the step `changed`.
fn most_telling(tale: Tale, changed: Size, star: Species?) -> Fable? {
  claim if result is some(fable) { fable.tale == tale }

  var fables = List<Fable>()
  for at in reverse 0..tale.steps.size {
    invariant every each in fables { each.tale == tale }

    // As in `attach`, a moral hangs on the latest step that will bear it.
    found = fables_at(tale, at, moral => not fables.any(fable => fable.moral == moral))
    for fable in found {
      if fable.is_about(star) { fables.push(fable) }
    }
  }

  fables.min_by(fable => (fable.at != changed, Int(fable.moral.outcome), Int(fable.moral.conduct)))
}
