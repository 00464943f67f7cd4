// The second half of a moral: what becomes of the animal.
import ./dealings { Act, Kind, Move, Seat }
import ./evidence { doubts, is_pretense, leaves_in_peace, leaves_safe, was_robbed }
import ./scene { Lot, Scene, Standing, Trouble }
import ./tales { Step, Tale }

// `phrase` ends a moral, and `otherwise` follows "she would". The more telling rows come first.
pub table Outcome | phrase: Str                                 | otherwise: Str {
  lose_freedom    | "lose their freedom"                        | "still have been free"
  lose_home       | "lose their home"                           | "still have had a home"
  lose_food       | "lose what they have"                       | "not have been left the poorer by anyone"
  disbelieved     | "are not believed when they tell the truth" | "have kept a good name"
  forsaken        | "are left without help"                     | "not have been left in trouble"
  find_help       | "find help in need"                         | "have been left in trouble, with no help"
  go_free         | "win their freedom"                         | "not have gone free"
  keep_freedom    | "keep their freedom"                        | "not have been free in the end"
  live_in_fear    | "live in fear"                              | "have had nothing to fear"
  live_in_safety  | "live in safety"                            | "have been left in fear"
  keep_goods      | "keep what they have"                       | "have been left the poorer"
  go_hungry       | "go hungry"                                 | "have had something to eat"
  left_in_cold    | "are left out in the cold"                  | "have had a roof"
  eat_well        | "eat well"                                  | "have gained nothing to eat"
  find_home       | "find a home"                               | "have been left out in the cold"
  cheated         | "are cheated"                               | "not have been cheated"
  win_friend      | "win a friend"                              | "have won no friend"
  make_enemy      | "make an enemy"                             | "have made no enemy"
}

// Whether an outcome came about. It's moot if the question never arose: one who was never in
// trouble has neither found help nor gone without it.
pub type Verdict = yes | no | moot

fn verdict(did_arise: Bool, is_so: Bool) -> Verdict {
  if not did_arise { :moot } else if is_so { :yes } else { :no }
}

// What has to be true of an animal's lot, at its conduct and at the end, if the outcome came.
spec fn Outcome.is_shown_by(self, first: Lot, last: Lot) -> Bool {
  match self {
    :lose_freedom => first.is_free() and not last.is_free()
    :go_free | :keep_freedom | :find_help => last.is_free()
    :lose_home => first.owns_home() and (last.is_guest or last.home != first.home)
    :left_in_cold => last.home is none
    :find_home => last.home is not none
    :lose_food => last.food < first.food
    :keep_goods => last.food >= first.food and (last.owns_home() or not first.owns_home())
    :go_hungry => last.food == 0
    :eat_well => last.food > first.food
    :live_in_fear => last.menace is not none
    :live_in_safety => last.menace is none and last.is_free()
    :forsaken => any trouble: Trouble { last.has(trouble) }
    :disbelieved | :cheated | :win_friend | :make_enemy => true  // These turn on events alone.
  }
}

// And what has to be true if it's judged not to have come, as `why moral` will say.
spec fn Outcome.is_ruled_out_by(self, first: Lot, last: Lot) -> Bool {
  match self {
    :lose_freedom => first.is_free() and last.is_free()
    :go_free | :keep_freedom => not last.is_free()
    :lose_home => last.owns_home() and last.home == first.home
    :left_in_cold => last.home is not none
    :find_home => last.home is none
    :keep_goods =>
      last.food < first.food or (first.owns_home() and (last.is_guest or last.home != first.home))
    :go_hungry => last.food != 0
    :eat_well => last.food <= first.food
    :live_in_fear => last.menace is none
    :live_in_safety => last.menace is not none
    :find_help => any trouble: Trouble { last.has(trouble) }
    :forsaken => every trouble: Trouble { not last.has(trouble) }
    :disbelieved => not last.is_known_cheat()
    :lose_food | :cheated | :win_friend | :make_enemy => true  // These turn on events too.
  }
}

// Judges what became of one animal, from just before the step at `from` to the end of the tale. A
// moral about some outcomes needs more than these verdicts, as provisos.stet says.
pub fn Outcome.judge(self, tale: Tale, hero: Seat, from: Size) -> Verdict {
  claim if self is :disbelieved and result is :no {
    every step in tale.steps[from..] { not doubts(step, hero) }
  }

  claim if self is :live_in_safety and result is :yes { leaves_safe(tale, hero) }
  claim if self is :live_in_safety and result is :yes { leaves_in_peace(tale, hero) }

  // No verdict is at odds with the ending.
  claim if from <= tale.steps.size {
    was = (tale.steps.get(from)?.before.scene else tale.end).lots[hero]
    is_left = tale.end.lots[hero]
    match result {
      :yes => @is_shown_by(was, is_left)
      :no => @is_ruled_out_by(was, is_left)
      :moot => true
    }
  }

  steps = tale.steps[from..]
  start = if steps.first() is some(step) { step.before.scene } else { tale.end }
  first = start.lots[hero]
  last = tale.end.lots[hero]
  has_same_home = last.owns_home() and last.home == first.home
  match self {
    :lose_freedom => verdict(first.is_free(), not last.is_free())
    :keep_freedom => if last.is_free() {
      verdict(not ever(tale, hero, from, lot => not lot.is_free()), true)
    } else {
      verdict(first.is_free(), false)
    }
    :go_free => verdict(ever(tale, hero, from, lot => not lot.is_free()), last.is_free())
    :lose_home => verdict(first.owns_home(), not has_same_home)
    :left_in_cold => verdict(true, last.has(:cold))
    :find_home => verdict(ever(tale, hero, from, lot => lot.has(:cold)), not last.has(:cold))
    :lose_food => verdict(
      first.food > 0,
      last.food < first.food and was_robbed(tale, hero, from, tale.steps.size),
    )
    :keep_goods => if last.food >= first.food and (has_same_home or not first.owns_home()) {
      // What's lost and then made up again hasn't been kept.
      was_poorer = ever(tale, hero, from, lot => lot.food < first.food)
      verdict((first.food > 0 or first.owns_home()) and not was_poorer, true)
    } else {
      :no
    }
    :go_hungry => verdict(true, last.has(:hunger))
    :eat_well => verdict(true, last.food > first.food)
    :live_in_fear => verdict(true, last.has(:fear))
    // One who is rid of a bully, but is threatened again or loses its freedom, is neither safe nor
    // left in fear.
    :live_in_safety => if last.has(:fear) {
      :no
    } else {
      is_rid = ever(tale, hero, from, lot => lot.has(:fear)) and not is_threatened_again(tale, hero)
      verdict(is_rid and last.is_free() and not was_enslaved(tale, hero), true)
    }
    :find_help => if was_helped(tale, hero, from) {
      :yes
    } else {
      verdict(last.misery() > 0, false)
    }
    // One who is in trouble all the same, and just doesn't ask, is no better off.
    :forsaken => if steps.any(step => is_turned_away(step, hero, last)) {
      :yes
    } else {
      verdict(last.misery() == 0, false)
    }
    // Nor is a known liar who happens to need nobody's belief, or one who is doubted all the same.
    :disbelieved => if steps.any(step => is_disbelieved(step, hero)) {
      :yes
    } else {
      verdict(not last.is_known_cheat() and not steps.any(step => doubts(step, hero)), false)
    }
    :cheated => verdict(true, steps.any(step => is_cheated(step, hero)))
    // A friend who turns on the hero, or an enemy who forgives, settles nothing either way.
    :win_friend => {
      won = newly_treated(start, tale.end, hero, :helped)
      if won.any(other => is_true_friend(steps, other, hero, last)) {
        :yes
      } else {
        verdict(won.is_empty(), false)
      }
    }
    :make_enemy => {
      made = newly_treated(start, tale.end, hero, :wronged)
      if made.any(other => not steps.any(step => forgives(step, other, hero))) {
        :yes
      } else {
        verdict(made.is_empty(), false)
      }
    }
  }
}

// What to say after "she would", of a replay in which the outcome is judged not to have come. A
// verdict goes by the ending, so the usual words would deny what the replay shows along the way.
pub fn Outcome.otherwise_in(self, replay: Tale, hero: Seat, from: Size) -> Str {
  for at in from..replay.steps.size {
    if @careful_words(replay.steps[at], replay.scene_after(at), hero) is some(words) {
      return words
    }
  }

  @otherwise
}

// If this step belies the usual words, returns ones that speak only of what was judged.
fn Outcome.careful_words(self, step: Step, after: Scene, hero: Seat) -> Str? {
  before = step.before.scene
  (was, now) = (before.lots[hero], after.lots[hero])
  match self {
    :lose_food if step.event is :choice(_) and was.owns_home() and not now.owns_home() =>
      "not have been left with less to eat by anyone"
    :go_free if now.is_free() and not was.is_free() => "not have stayed free"
    :live_in_fear if now.has(:fear) and not was.has(:fear) => "have had nothing to fear in the end"
    :eat_well if now.food > was.food => "have been no better fed in the end"
    :win_friend if not newly_treated(before, after, hero, :helped).is_empty() =>
      "have had no new friend in the end"
    :make_enemy if not newly_treated(before, after, hero, :wronged).is_empty() =>
      "have had no new enemy in the end"
    else => none
  }
}

// Those who have come to stand this way with the hero between two scenes.
fn newly_treated(before: Scene, after: Scene, hero: Seat, standing: Standing) -> List<Seat> {
  var others = List<Seat>()
  for other, lot in after.lots {
    if lot.treated_by[hero] == standing and before.lots[other].treated_by[hero] != standing {
      others.push(other)
    }
  }

  others
}

// If this step is something that `other` does to the hero, who has treated it that way, returns it.
fn return_for(step: Step, other: Seat, hero: Seat, standing: Standing) -> Act? {
  act = try step.act()
  is_return = act.actor() == other
    and act.target() == hero
    and step.before.scene.lots[other].treated_by[hero] == standing
  if is_return { act } else { none }
}

fn is_true_friend(steps: [Step], other: Seat, hero: Seat, last: Lot) -> Bool {
  last.master != other
    and last.menace != other
    and not steps.any(
      step => return_for(step, other, hero, :helped) is some(act) and act.is_ill_turn()
    )
}

fn forgives(step: Step, other: Seat, hero: Seat) -> Bool {
  return_for(step, other, hero, :wronged) is some(act) and act.is_kindness()
}

fn ever(tale: Tale, hero: Seat, from: Size, is_so: fn(Lot) -> Bool) -> Bool {
  is_so(tale.end.lots[hero]) or tale.steps[from..].any(step => is_so(step.before.scene.lots[hero]))
}

// Whether any step makes the hero a servant. To start out as one doesn't count.
fn was_enslaved(tale: Tale, hero: Seat) -> Bool {
  for at, step in tale.steps {
    was_servant = step.before.scene.lots[hero].has(:servitude)
    if tale.scene_after(at).lots[hero].has(:servitude) and not was_servant { return true }
  }

  false
}

// Whether anyone threatens the hero after the last step that it's afraid at.
fn is_threatened_again(tale: Tale, hero: Seat) -> Bool {
  claim if not result { leaves_in_peace(tale, hero) }

  for step in reverse tale.steps {
    if step.before.scene.lots[hero].has(:fear) { return false }
    some(Act { deal, move: :propose }) = step.act() else continue
    if deal.kind is :threaten and deal.answerer == hero { return true }
  }

  false
}

// The trouble that a request is meant to end.
table trouble_behind(kind: Kind) -> Trouble? {
  :ask_food       => :hunger
  :ask_shelter    => :cold
  :ask_rescue     => :net
  :ask_mercy      => :servitude
  :ask_protection => :fear
  _               => none
}

// If the step is this answer to a request of the hero's, returns the trouble that was behind it.
fn answered(step: Step, hero: Seat, answer: Move) -> Trouble? {
  act = try step.act()
  if act.move == answer and act.deal.proposer == hero {
    trouble_behind(act.deal.kind)
  } else {
    none
  }
}

// Help counts only if it's no pretense, lasts, and leaves the hero free.
fn was_helped(tale: Tale, hero: Seat, from: Size) -> Bool {
  last = tale.end.lots[hero]
  for at in from..tale.steps.size {
    trouble = answered(tale.steps[at], hero, :agree) else continue
    if not is_pretense(tale, at) and not last.has(trouble) and last.is_free() { return true }
  }

  false
}

fn is_turned_away(step: Step, hero: Seat, last: Lot) -> Bool {
  answered(step, hero, :refuse) is some(trouble) and last.has(trouble)
}

fn is_disbelieved(step: Step, hero: Seat) -> Bool {
  answered(step, hero, :refuse) is not none
    and step.before.scene.lots[hero].is_known_cheat()
    and step.act() is some(act)
    and not step.before.minds[act.actor()].believes(step.before.scene, act.deal)
}

fn is_cheated(step: Step, hero: Seat) -> Bool {
  act = step.act() else return false
  if act.move is :betray { return act.target() == hero }
  act.move is :agree and act.actor() == hero and act.deal.kind is :lure | :false_alarm
}
