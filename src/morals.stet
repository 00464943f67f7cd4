// Decides whether a story proves a moral.
import ./conduct { Conduct }
import ./dealings { Seat }
import ./outcomes { Outcome }
import ./tales { Bar, Tale }

pub data Moral { conduct: Conduct, outcome: Outcome }

pub fn Moral.sentence(self) -> Text { "Those who {@conduct.phrase} {@outcome.phrase}." }

// A story and a moral that it proves. The hero's conduct is the step at `at`.
pub type Fable {
  pub readonly tale: Tale,
  pub readonly moral: Moral,
  pub readonly hero: Seat,
  pub readonly at: Size,
}
  // The hero really behaves that way,
  claim @at < @tale.steps.size
  claim @tale.steps[@at].act() is some(act)
    and act.actor() == @hero
    and @moral.conduct.includes(act)
  // the outcome really follows,
  claim @moral.outcome.judge(@tale, @hero, @at) == :yes
  // and without that conduct it wouldn't have.
  claim @moral.outcome.judge(
    @tale.replayed(@at, Bar { seat: @hero, conduct: @moral.conduct }),
    @hero,
    @at,
  ) == :no

// How the story would have gone without the hero's conduct.
pub fn Fable.counterfactual(self) -> Tale {
  @tale.replayed(@at, Bar { seat: @hero, conduct: @moral.conduct })
}

// The morals that hang on the step at `at`, among those that are wanted.
pub fn fables_at(tale: Tale, at: Size, is_wanted: fn(Moral) -> Bool) -> List<Fable> {
  require at < tale.steps.size

  claim every fable in result { fable.tale == tale and is_wanted(fable.moral) }

  var fables = List<Fable>()
  act = tale.steps[at].act() else return fables
  if is_pretense(tale, at) { return fables }
  hero = act.actor()
  for conduct in Conduct.all {
    if not conduct.includes(act) { continue }

    var replay: Tale? = none  // Replaying is slow, so it waits until there's an outcome to test.
    for outcome in Outcome.all {
      moral = Moral { conduct, outcome }
      if not is_wanted(moral) or outcome.judge(tale, hero, at) is not :yes { continue }
      if replay is none { replay = tale.replayed(at, Bar { seat: hero, conduct }) }
      if replay is some(other) and outcome.judge(other, hero, at) is :no {
        fables.push(Fable { tale, moral, hero, at })
      }
    }
  }

  fables
}

// Help that the helper goes straight on to betray shouldn't teach anyone what comes of helping.
fn is_pretense(tale: Tale, at: Size) -> Bool {
  tale.steps[at].act() is some(act)
    and tale.steps.get(at + 1) is some(step)
    and step.act() is some(next)
    and next.move is :betray
    and next.actor() == act.actor()
}

// Attaches the moral to the story, if the story proves it. Since a bar holds to the end of a story,
// it's the latest step that passes the test which made the difference.
pub fn attach(tale: Tale, moral: Moral) -> Fable? {
  claim if result is some(fable) { fable.tale == tale and fable.moral == moral }

  for at in reverse 0..tale.steps.size {
    if fables_at(tale, at, each => each == moral).first() is some(fable) { return fable }
  }

  none
}
