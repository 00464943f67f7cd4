// How an animal decides. It imagines how each choice would turn out, guessing what the others
// would do from what it believes of them, and weighs the endings by its own wants.
//
// Everything here works from one Mind and the Scene, so no animal can look into another's head.
import ./animals { Nature, Want, weight }
import ./dealings { Act, Deal, Move, Seat, max_players }
import ./scene { Scene, Standing }

pub data Mind {
  seat: Seat,
  nature: Nature,
  insight: [Nature?; max_players] = [none; max_players],  // What it knows of the others' natures.
}

// What this animal takes another's nature to be. A cheat's deeds outweigh all else.
pub fn Mind.opinion(self, scene: Scene, other: Seat) -> Nature {
  lot = scene.lots[other]
  if lot.is_known_cheat() { :sly } else { @insight[other] else lot.reputation.suggests }
}

// Whether this animal believes what the proposer of a deal says.
pub fn Mind.believes(self, scene: Scene, deal: Deal) -> Bool {
  if deal.proposer == @seat { return deal.is_true() }
  opinion = @opinion(scene, deal.proposer)
  match deal.kind.manner {
    :trick => opinion.is_honest
    // A known liar's trouble may be a sham, unless it's you who are holding him.
    :request => deal.kind is :ask_mercy or opinion is not :sly
    :bargain | :threat => true
  }
}

// Whether this animal expects the proposer of a deal to cheat it, if it agrees.
pub fn Mind.expects_betrayal(self, scene: Scene, deal: Deal) -> Bool {
  deal.kind.trusted is :proposer
    and @outlook(scene, Act { deal, move: :agree }).last_move is :betray
}

// It supposes that the others go by reputation alone.
fn Mind.guess_at(self, scene: Scene, other: Seat) -> Mind {
  if other == @seat { self } else { Mind { seat: other, nature: @opinion(scene, other) } }
}

// How well a want would be met in the scene `later`. Friends and foes are those of `now`.
pub inline fn Mind.satisfaction(self, want: Want, now: Scene, later: Scene) -> Int {
  lot = later.lots[@seat]
  match want {
    :food => min(lot.food, 1)
    :plenty => max(lot.food - 1, 0)
    :roof => if lot.owns_home() { 3 } else if lot.has(:cold) { 0 } else { 2 }
    :freedom => if lot.is_netted { -2 } else if lot.has(:servitude) { -1 } else { 0 }
    :safety => if lot.has(:fear) { -1 } else { 0 }
    :praise => lot.admirers
    :mastery => later.lots.count(other => other.master == @seat)
    :dread => lot.threats
    :gratitude => -@misery_of_others(now, later, :helped)
    :kindness => -@misery_of_others(now, later, none)
    :revenge => @misery_of_others(now, later, :wronged)
    :conscience => -lot.misdeeds
    :goodwill => lot.favors
    :ease => -lot.efforts
  }
}

// Adds up the misery of those who have treated this animal in that way, or of all the others.
inline fn Mind.misery_of_others(self, now: Scene, later: Scene, treatment: Standing?) -> Int {
  var misery = 0
  for other in 0..now.player_count {
    if other != @seat and (treatment is none or treatment == now.lots[@seat].treated_by[other]) {
      misery += later.lots[other].misery()
    }
  }

  misery
}

// How much better one ending is than another, for one want.
inline fn Mind.gain(self, want: Want, now: Scene, ending: Scene, other_ending: Scene) -> Int {
  care = Int(weight(want, @nature))
  if care == 0 { return 0 }
  care * (@satisfaction(want, now, ending) - @satisfaction(want, now, other_ending))
}

// The gain for each want. Much of a search's time goes here. The wants are written out, and what
// this calls is inline, so that none of it has to match on a want as it runs.
fn Mind.gains(self, now: Scene, ending: Scene, other_ending: Scene) -> [Int; Want.all.size] {
  claim every want: Want { result[Int(want)] == @gain(want, now, ending, other_ending) }

  [
    @gain(:food, now, ending, other_ending),
    @gain(:plenty, now, ending, other_ending),
    @gain(:roof, now, ending, other_ending),
    @gain(:freedom, now, ending, other_ending),
    @gain(:safety, now, ending, other_ending),
    @gain(:praise, now, ending, other_ending),
    @gain(:mastery, now, ending, other_ending),
    @gain(:dread, now, ending, other_ending),
    @gain(:gratitude, now, ending, other_ending),
    @gain(:kindness, now, ending, other_ending),
    @gain(:revenge, now, ending, other_ending),
    @gain(:conscience, now, ending, other_ending),
    @gain(:goodwill, now, ending, other_ending),
    @gain(:ease, now, ending, other_ending),
  ]
}

// How an animal imagines that a dealing will end, and the last move that it foresees in it.
pub data Outlook { scene: Scene, last_move: Move }

// What this animal expects to come of an act.
pub fn Mind.outlook(self, scene: Scene, act: Act) -> Outlook {
  var outlook = Outlook { scene, last_move: act.move }
  outlook.last_move = @imagine(edit outlook.scene, act)
  outlook
}

// Plays a dealing out from this act, as this animal expects it to go, and returns its last move.
fn Mind.imagine(self, edit scene: Scene, act: Act) -> Move {
  decreases (act.move.choices_left, 0)

  is_true = @believes(scene, act.deal)
  scene.apply(act, is_true)
  is_sham = act.deal.kind.manner is :request and act.move is :agree and not is_true
  sequel = act.sequel()
  if sequel is some(next) and not is_sham {
    is_taken = @guess_at(scene, next.actor()).prefers(scene, next)
    return @imagine(edit scene, if is_taken { next } else { next.opposite() })
  }

  act.move
}

fn Mind.prefers(self, scene: Scene, act: Act) -> Bool {
  decreases (act.move.choices_left, 1)

  var ending = copy scene, other_ending = copy scene
  _ = @imagine(edit ending, act)
  _ = @imagine(edit other_ending, act.opposite())
  @gains(scene, ending, other_ending).sum() > 0
}

// Something that an animal might do, and why.
pub data Choice {
  act: Act,
  want: Want,  // The want that gains most by it. Ease and goodwill count only if nothing else does.
  gain: Int,  // What it gains in all over the opposite act, which may be less than nothing.
  is_long_shot: Bool,  // The animal expects to be refused, and can only hope that it won't be.
}

// The ending that an animal has in view when it acts.
pub fn Mind.aim(self, scene: Scene, act: Act, is_long_shot: Bool) -> Outlook {
  if not is_long_shot { return @outlook(scene, act) }
  proposed = scene.after(act, @believes(scene, act.deal))
  @outlook(proposed, Act { deal: act.deal, move: :agree })
}

// Whether the choice is this animal's own, and meets a want that it has better than the opposite
// act would, as far as it can foresee.
pub spec fn Mind.has_motive(self, scene: Scene, choice: Choice) -> Bool {
  ending = @aim(scene, choice.act, choice.is_long_shot).scene
  other_ending = @outlook(scene, choice.act.opposite()).scene
  choice.act.actor() == @seat
    and weight(choice.want, @nature) > 0
    and @satisfaction(choice.want, scene, ending) > @satisfaction(choice.want, scene, other_ending)
}

// Weighs an act against its opposite. Returns none if it would serve none of this animal's wants.
pub fn Mind.consider(self, scene: Scene, act: Act) -> Choice? {
  claim if result is some(choice) { choice.act == act and @has_motive(scene, choice) }

  if act.actor() != @seat { return none }
  expected = @outlook(scene, act)
  is_long_shot =
    act.move is :propose and expected.last_move is :refuse and act.deal.kind.manner is not :threat
  ending = if is_long_shot { @aim(scene, act, true).scene } else { expected.scene }
  other_ending = @outlook(scene, act.opposite()).scene
  gains = @gains(scene, ending, other_ending)
  want = try chief_want(gains)
  Choice { act, want, gain: gains.sum(), is_long_shot }
}

// The first of the wants that gain most, if any gains at all.
fn chief_want(gains: [Int; Want.all.size]) -> Want? {
  claim if result is some(want) { gains[Int(want)] > 0 }

  var chief: Want? = none, most = 0
  for want in Want.all {
    // These two come last, and count only if nothing else does.
    if want is :goodwill | :ease and chief is not none | some(:goodwill) { break }
    if gains[Int(want)] > most { (chief, most) = (want, gains[Int(want)]) }
  }

  chief
}

// Whether an animal would make this choice if left to itself. On a tie it takes the easier side.
// There's no harm in asking, but nobody tries a trick that it expects to fail.
pub fn Choice.is_willing(self) -> Bool {
  if @is_long_shot and @act.deal.kind.manner is :trick { return false }
  if @act.move.is_active { @gain > 0 } else { @gain >= 0 }
}
