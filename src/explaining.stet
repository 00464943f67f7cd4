// Answers "why?": what an animal wanted and believed, and what a moral rests on.
import ./animals { Nature }
import ./dealings { Act, Move }
import ./deeds { deed }
import ./layout { Page }
import ./minds { Choice, Mind }
import ./morals { Fable }
import ./plots { Plot }
import ./tales { Step, World }
import ./telling
import ./wording { name_at, sentences }

pub fn why_step(plot: Plot, step: Step) -> Text {
  :choice(choice) = step.event else return "Nobody chose that. It was just bad luck."
  one = name_at(plot, choice.act.actor())
  motive = """
    {one.name} chose to {deed(plot, choice.act)} because {one.he} wanted {choice.want.phrase}.
    """
  natural = step.overruled else return sentences("{motive} {beliefs(plot, step.before, choice)}")
  sentences("""
    {motive} You insisted, so I let that want win. Left to {one.him}self, {one.he} would have chosen
    to {deed(plot, natural.act)}, for {one.he} wanted {natural.want.phrase}.
    """)
}

// What the animal believed of the other, what it expected, and whether it was mistaken.
fn beliefs(plot: Plot, world: World, choice: Choice) -> Text {
  act = choice.act
  one = name_at(plot, act.actor())
  other = name_at(plot, act.target())
  mind = world.minds[act.actor()]
  var remarks = List<Text>()
  match world.scene.lots[act.actor()].treated_by[act.target()] {
    :helped => remarks.push("{other.name} had been good to {one.him}.")
    :wronged => remarks.push("{other.name} had treated {one.him} badly.")
    :even => {}
  }

  // The last move of a dealing rests on nobody else, so there's nothing to believe.
  if act.move is :betray {
    remarks.push("That mattered more to {one.him} than fair play.")
  }

  if act.move is :betray | :keep_faith { return remarks.join(" ") }

  remarks.push(opinion(plot, world, act))
  if act.move is :agree | :refuse { remarks.append(credence(plot, world, act)) }
  remarks.append(expectation(plot, world, mind, choice))
  remarks.join(" ")
}

fn opinion(plot: Plot, world: World, act: Act) -> Text {
  one = name_at(plot, act.actor())
  other = name_at(plot, act.target())
  mind = world.minds[act.actor()]
  supposed = mind.opinion(world.scene, act.target())
  actual = plot.roles[act.target()].nature
  if world.scene.lots[act.target()].is_known_cheat() {
    "{one.he} knew that {other.name} had been caught cheating."
  } else if mind.nature.is_shrewd {
    "{one.he} knew that {other.name} was {supposed.name}."
  } else if is_misled(world, act, actual) {
    "{one.he} took {other.name} to be {supposed.name}, when really {other.he} was {actual.name}."
  } else {
    "{one.he} took {other.name} to be {supposed.name}."
  }
}

// Whether the animal would have expected something else, had it known the other's nature.
fn is_misled(world: World, act: Act, actual: Nature) -> Bool {
  mind = world.minds[act.actor()]
  var informed = copy mind
  informed.insight[act.target()] = actual
  active = act.active_side()
  informed.outlook(world.scene, active) != mind.outlook(world.scene, active)
}

// What the answerer made of the proposer's story, if there's anything to remark on.
fn credence(plot: Plot, world: World, act: Act) -> List<Text> {
  one = name_at(plot, act.actor())
  is_believed = world.minds[act.actor()].believes(world.scene, act.deal)
  match (is_believed, act.deal.is_true()) {
    (true, true) => []
    (true, false) if act.move is :refuse => [
      "{one.he} believed what {one.he} was told, though it wasn't true.",
    ]
    (true, false) => ["{one.he} believed what {one.he} was told, and that was {one.his} mistake."]
    (false, false) => ["{one.he} saw through the lie."]
    (false, true) => ["{one.he} thought that the trouble was a sham, though this time it was real."]
  }
}

// What it foresaw if the dealing went ahead.
fn expectation(plot: Plot, world: World, mind: Mind, choice: Choice) -> List<Text> {
  deal = choice.act.deal
  one = name_at(plot, mind.seat)
  other = name_at(plot, choice.act.target())
  active = choice.act.active_side()
  last_move = mind.outlook(world.scene, active).last_move
  if choice.is_long_shot {
    return ["{one.he} expected to be refused, but thought it worth a try."]
  }

  var remarks = List<Text>()
  if active.move is :propose {
    answer: Move = if last_move is :refuse { :refuse } else { :agree }
    remarks.push("{one.he} expected {other.him} to {deed(plot, Act { deal, move: answer })}.")
  }

  if last_move is :betray | :keep_faith {
    last = Act { deal, move: last_move }
    if last.actor() != mind.seat {
      remarks.push("{one.he} supposed that {other.name} would then {deed(plot, last)}.")
    } else if choice.act.move.is_active {
      remarks.push("{one.he} meant all along to {deed(plot, last)}.")
    }
  }

  remarks
}

// Tells the replay that the moral was tested against.
pub fn why_moral(fable: Fable, edit page: Page) {
  plot = fable.tale.plot
  hero = name_at(plot, fable.hero)
  replay = fable.counterfactual()
  rest = replay.steps[fable.at..]
  page.say("""
    Had {hero.name} not {fable.moral.conduct.if_not}, at line {fable.at + 1} or after,
    {if rest.is_empty() { "nothing more would have happened." } else { "it would have gone like this:" }}
    """)
  for step in rest { page.item("  - ", telling.step_text(plot, step)) }
  page.say("So {hero.he} would {fable.moral.outcome.otherwise_in(replay, fable.hero, fable.at)}.")
}
