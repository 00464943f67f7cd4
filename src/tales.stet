// Plays a plot out, one choice at a time, until nobody has anything more to do.
import ./conduct { Conduct }
import ./dealings { Act, Deal, Kind, Seat, max_players }
import ./minds { Choice, Mind }
import ./plots { Mishap, Plot }
import ./scene { Scene }

part beliefs

// The kinds of dealing that one animal has tried on another, and whether it has been refused.
data Approaches {
  has_tried: [Bool; Kind.all.size] = [false; Kind.all.size],
  was_refused: Bool = false,
}

// All that there is to know at one moment of a story.
pub type World {
  pub readonly scene: Scene,
  pub readonly minds: List<Mind>,
  pub readonly question: Act? = none,  // The active side of a choice that has to be made now.
  pub readonly mishap: Mishap?,        // The plot's mishap, while it's still to come.

  // Nobody tries the same thing twice, until the mishap strikes. That's why every story ends.
  approaches: [[Approaches; max_players]; max_players] =
    [[Approaches {}; max_players]; max_players],
}
  claim every seat, mind in @minds { mind.seat == seat }

// Whether the animal who makes this choice has a motive for it, going by its own mind.
pub spec fn World.is_motivated(self, choice: Choice) -> Bool {
  choice.act.actor() < @minds.size and @minds[choice.act.actor()].has_motive(@scene, choice)
}

fn World.has_tried(self, deal: Deal) -> Bool {
  @approaches[deal.proposer][deal.answerer].has_tried[Int(deal.kind)]
}

// Whether the answerer of this deal has refused its proposer anything.
fn World.was_refused(self, deal: Deal) -> Bool {
  @approaches[deal.proposer][deal.answerer].was_refused
}

// Nobody is waiting for an answer, and nothing has been tried.
spec fn World.is_fresh(self) -> Bool {
  @question is none and every deal: Deal { not @has_tried(deal) and not @was_refused(deal) }
}

// How many deals could still be tried before the mishap strikes.
spec fn World.untried_count(self) -> Int {
  claim result >= 0

  @approaches.sum(row => row.sum(each => each.has_tried.count(is_tried => not is_tried)))
}

// How many more answers there can be in the dealing that's under way.
spec fn World.answers_left(self) -> Int {
  if @question is some(act) { act.move.choices_left + 1 } else { 0 }
}

fn World.new(plot: Plot) -> World {
  claim result.scene == plot.opening_scene() and result.mishap == plot.mishap
  claim result.is_fresh() and result.minds.size == plot.roles.size
  claim every seat, mind in result.minds { mind == plot.mind(seat) }

  minds = List.filled_by(plot.roles.size, seat => plot.mind(seat))
  World { scene: plot.opening_scene(), minds, mishap: plot.mishap }
}

// Whether an act answers the question that's waiting or, with none, proposes something that can be
// done and hasn't been tried.
spec fn World.is_open(self, act: Act) -> Bool {
  if @question is some(question) { return act == question or act == question.opposite() }
  act.move is :propose and @scene.allows(act.deal) and not @has_tried(act.deal)
}

// Whether this is how its actor weighs an open act, and it isn't a hope that was dashed already.
spec fn World.is_option(self, choice: Choice) -> Bool {
  act = choice.act
  @is_open(act)
    and act.actor() < @minds.size
    and @minds[act.actor()].consider(@scene, act) == choice
    and not (@question is none and choice.is_long_shot and @was_refused(act.deal))
}

// The choices that are open to an animal now, each with its motive.
fn World.options(self, mind: Mind) -> List<Choice> {
  proved require @minds.get(mind.seat) == mind

  claim every choice in result { choice.act.actor() == mind.seat and @is_motivated(choice) }
  claim every choice in result { @is_option(choice) }
  claim every choice: Choice {
    if choice.act.actor() == mind.seat and @is_option(choice) { result.has(choice) }
  }

  seat = mind.seat
  if @question is some(act) {
    return [act, act.opposite()].filter_map(side => mind.consider(@scene, side))
  }

  var options = List<Choice>()
  for answerer in 0..@scene.player_count {
    invariant every choice: Choice {
      if choice.act.actor() == seat and @is_option(choice) and choice.act.deal.answerer < answerer {
        options.has(choice)
      }
    }

    for kind in Kind.all {
      deal = Deal { kind, proposer: seat, answerer }
      if @has_tried(deal) or not @scene.allows(deal) { continue }
      choice = mind.consider(@scene, Act { deal, move: :propose }) else continue

      // Hope alone doesn't send an animal back to one who has refused it.
      if not (choice.is_long_shot and @was_refused(deal)) { options.push(choice) }
    }
  }

  options
}

// Conduct that one animal has to do without, when a story is replayed to see what came of it.
pub data Bar { seat: Seat, conduct: Conduct }

pub fn is_barred(act: Act, bar: Bar?) -> Bool {
  bar is some(Bar { seat, conduct }) and act.actor() == seat and conduct.includes(act)
}

// Whether an animal is ready to make this choice, or has a question that it may answer this way.
spec fn World.is_candidate(self, choice: Choice, bar: Bar?) -> Bool {
  @is_option(choice)
    and not is_barred(choice.act, bar)
    and (choice.is_willing() or @question is not none)
}

// Whether nobody has anything more to do.
spec fn World.is_at_rest(self, bar: Bar?) -> Bool {
  every choice: Choice { not @is_candidate(choice, bar) }
}

spec fn goes_before(one: Choice, other: Choice) -> Bool {
  if one.is_long_shot != other.is_long_shot { return other.is_long_shot }
  if one.is_willing() != other.is_willing() { return one.is_willing() }
  one.gain > other.gain
}

// What one animal would do now, if the turn were its own. It reads no other animal's mind.
fn World.intention(self, mind: Mind, bar: Bar?) -> Choice? {
  proved require @minds.get(mind.seat) == mind

  claim if result is some(choice) {
    choice.act.actor() == mind.seat and @is_motivated(choice) and @is_candidate(choice, bar)
  }

  claim every other: Choice {
    if other.act.actor() == mind.seat and @is_candidate(other, bar) {
      result is some(choice) and not goes_before(other, choice)
    }
  }

  // A question has to be answered, even if the bar leaves only the answer that's less welcome.
  most_pressing(@options(mind).filter(choice => {
    not is_barred(choice.act, bar) and (choice.is_willing() or @question is not none)
  }))
}

fn most_pressing(choices: [Choice]) -> Choice? {
  choices.min_by(choice => (choice.is_long_shot, not choice.is_willing(), -choice.gain))
}

// What happens next if every animal is left to itself. Between dealings, the one who has most to
// gain goes first, and long shots go last.
fn World.next_choice(self, bar: Bar?) -> Choice? {
  claim if result is some(choice) { @is_motivated(choice) }
  claim if result is some(choice) { @is_candidate(choice, bar) } else { @is_at_rest(bar) }
  claim if result is some(choice) {
    every other: Choice {
      if @is_candidate(other, bar) { not goes_before(other, choice) }
    }
  }

  claim if result is some(choice) { @intention(@minds[choice.act.actor()], bar) == choice }

  var intentions = List<Choice>()
  for seat, mind in @minds {
    invariant every choice in intentions {
      @is_motivated(choice)
        and @is_candidate(choice, bar)
        and @intention(@minds[choice.act.actor()], bar) == choice
    }

    invariant every other: Choice {
      if other.act.actor() < seat and @is_candidate(other, bar) {
        any choice in intentions { not goes_before(other, choice) }
      }
    }

    if @intention(mind, bar) is some(choice) { intentions.push(choice) }
  }

  most_pressing(intentions)
}

// All that an animal might be made to do, when left to itself it would make this choice.
fn World.possibilities(self, natural: Choice) -> List<Choice> {
  proved require @is_motivated(natural)

  claim every choice in result {
    choice.act.actor() == natural.act.actor() and @is_motivated(choice)
  }

  claim every choice in result {
    @is_open(choice.act) or (@question is none and choice.act == natural.act.opposite())
  }

  mind = @minds[natural.act.actor()]
  var choices = @options(mind)
  if @question is none and mind.consider(@scene, natural.act.opposite()) is some(restraint) {
    choices.insert(0, restraint)
  }

  choices
}

fn World.perform(edit self, act: Act, overruled: Choice?) {
  // An animal doesn't go straight back to what it was told not to do.
  if overruled is some(Choice { act: Act { deal, .. }, .. }) {
    @approaches[deal.proposer][deal.answerer].has_tried[Int(deal.kind)] = true
  }

  edit approaches = @approaches[act.deal.proposer][act.deal.answerer]
  approaches.has_tried[Int(act.deal.kind)] = true
  if act.move is :refuse { approaches.was_refused = true }
  @scene = @scene.after(act, act.deal.is_true())
  @question = act.sequel()
}

pub type Event = choice(Choice) | mishap(Mishap)

// One thing that happens in a story.
pub type Step {
  pub readonly before: World,
  pub readonly event: Event,
  // What the animal would have done, if a listener insisted.
  pub readonly overruled: Choice? = none,
}
  // Every animal acts for a want of its own, going by what it believes at the time.
  claim if @event is :choice(choice) { @before.is_motivated(choice) }
  claim if @overruled is some(natural) {
    @before.is_motivated(natural) and @act()?.actor() == natural.act.actor()
  }
  // The only mishap is the one that was still to come, and it changes something.
  claim if @event is :mishap(mishap) {
    @before.mishap == mishap and mishap.strike(@before.scene) is not none
  }

// The world that this step leaves.
fn Step.after(self) -> World {
  claim result.minds == @before.minds

  // A choice has the effect of its act, and the mishap is still to come.
  claim if @event is :choice(Choice { act, .. }) {
    result.scene == @before.scene.after(act, act.deal.is_true())
      and result.question == act.sequel()
      and result.mishap == @before.mishap
  }

  // It closes off its own deal and the one that it overruled, and no other.
  claim if @event is :choice(Choice { act, .. }) {
    every deal: Deal {
      is_same_pair = deal.proposer == act.deal.proposer and deal.answerer == act.deal.answerer
      result.has_tried(deal)
          == (@before.has_tried(deal) or deal == act.deal or deal == @overruled?.act.deal)
        and result.was_refused(deal)
          == (@before.was_refused(deal) or (is_same_pair and act.move is :refuse))
    }
  }

  // So there's never more left to try, and there's less if either of those deals was new.
  claim if @event is :choice(Choice { act, .. }) {
    is_new = not @before.has_tried((@overruled?.act else act).deal)
    result.untried_count() + Int(is_new) <= @before.untried_count()
  }

  // A mishap strikes once, and everything may then be tried again.
  claim if @event is :mishap(mishap) {
    mishap.strike(@before.scene) == result.scene and result.mishap is none and result.is_fresh()
  }

  match @event {
    :choice(choice) => {
      var world = @before
      world.perform(choice.act, @overruled)
      world
    }
    :mishap(mishap) => {
      scene = mishap.strike(@before.scene) else panic("a mishap that changes nothing isn't told")
      World { scene, minds: @before.minds, mishap: none }
    }
  }
}

pub fn Step.act(self) -> Act? {
  if @event is :choice(choice) { choice.act } else { none }
}

pub type Tale { pub readonly plot: Plot, pub readonly steps: List<Step>, pub readonly end: Scene }
  // A story never jumps. It starts from its plot, each step starts from what the one before it
  // left, and the ending is what the last one left.
  claim is_unbroken(@plot, @steps)
  claim @end == world_at(@plot, @steps, @steps.size).scene

// The world that the plot and the first `count` steps leave.
spec fn world_at(plot: Plot, steps: [Step], count: Int) -> World {
  if count == 0 { World(plot) } else { steps[count - 1].after() }
}

spec fn is_unbroken(plot: Plot, steps: [Step]) -> Bool {
  every at, step in steps {
    step.after() returns _ and step.before == world_at(plot, steps, at)
  }
}

pub fn Tale.new(plot: Plot) -> Tale {
  claim terminates
  claim result.plot == plot and result.runs_its_course(0, none, [])

  carry_on(plot, [], World(plot), none, [])
}

// The story as it would have gone if, from the step at `at` on, the bar had held. What listeners
// insisted on still holds wherever the same choice comes up, and so does what they ruled out.
pub fn Tale.replayed(self, at: Size, bar: Bar?) -> Tale {
  require at < @steps.size

  claim terminates
  claim result.plot == @plot and result.begins_with(@steps[..at])
  claim every step in result.steps[at..] { not step.breaks(bar) }
  claim result.runs_its_course(at, bar, @steps[at..])

  carry_on(@plot, copy @steps[..at], @steps[at].before, bar, @steps[at..])
}

// The story as far as it goes before the step at `at`.
pub fn Tale.cut_off(self, at: Size) -> Tale {
  require at < @steps.size

  claim result.plot == @plot and result.steps == @steps[..at]

  Tale { plot: @plot, steps: copy @steps[..at], end: @steps[at].before.scene }
}

// What a listener could insist on in place of the step at `at`.
pub fn Tale.alternatives(self, at: Size) -> List<Choice> {
  require at < @steps.size

  claim every choice in result {
    @steps[at].act() is some(act)
      and choice.act != act
      and choice.act.actor() == act.actor()
      and @steps[at].before.is_motivated(choice)
  }

  step = @steps[at]
  :choice(made) = step.event else return []
  step.before.possibilities(step.overruled else made).filter(choice => choice.act != made.act)
}

// The story in which the animal makes this choice at `at`, and all are then left to themselves.
pub fn Tale.insisting(self, at: Size, choice: Choice) -> Tale {
  require at < @steps.size and @alternatives(at).has(choice)

  claim terminates
  claim result.plot == @plot and result.begins_with(@steps[..at])
  claim at < result.steps.size and result.steps[at].event == :choice(choice)
  claim result.steps[at].before == @steps[at].before
  claim result.runs_its_course(at + 1, none, [])

  step = @steps[at]
  :choice(made) = step.event else panic("a mishap has no alternatives")
  natural = step.overruled else made
  overruled: Choice? = if natural == choice { none } else { natural }
  changed = Step { before: step.before, event: :choice(choice), overruled }
  carry_on(@plot, @steps[..at] + [changed], changed.after(), none, [])
}

pub spec fn Tale.begins_with(self, steps: [Step]) -> Bool {
  steps.size <= @steps.size and every at in 0..steps.size { @steps[at] == steps[at] }
}

pub spec fn Step.breaks(self, bar: Bar?) -> Bool {
  @event is :choice(choice) and is_barred(choice.act, bar)
}

// Whether this is what had to happen next. That's the animal's own choice, unless a listener
// overruled it in the original story, or the mishap once nobody has anything more to do.
spec fn Step.is_due(self, bar: Bar?, original: [Step]) -> Bool {
  :choice(made) = @event else return @before.is_at_rest(bar)
  natural = @overruled
    else return @before.next_choice(bar) == made and not @before.rules_out(made.act, bar, original)
  @before.next_choice(bar) == natural and any step in original {
    step.overruled?.act == natural.act
      and (step.act() == made.act or made.act == natural.act.opposite())
  }
}

// Whether a listener overruled this act on the same side of the mishap, and the animal has a want
// for the other side of the choice and isn't barred from it.
spec fn World.rules_out(self, act: Act, bar: Bar?, original: [Step]) -> Bool {
  not is_barred(act.opposite(), bar)
    and @minds.get(act.actor()) is some(mind)
    and mind.consider(@scene, act.opposite()) is not none
    and any step in original { step.overruled?.act == act and step.before.mishap == @mishap }
}

// Whether each step from `from` on was due, and the story stops only when nobody has anything more
// to do, and the mishap has struck or would change nothing.
pub spec fn Tale.runs_its_course(self, from: Int, bar: Bar?, original: [Step]) -> Bool {
  last = world_at(@plot, @steps, @steps.size)
  last.is_at_rest(bar)
    and not (last.mishap is some(mishap) and mishap.strike(@end) is not none)
    and every at, step in @steps { at < from or step.is_due(bar, original) }
}

fn carry_on(
  plot: Plot,
  take steps: List<Step>,
  take world: World,
  bar: Bar?,
  original: [Step],
) -> Tale {
  proved require is_unbroken(plot, steps) and world == world_at(plot, steps, steps.size)

  claim result.plot == plot and result.begins_with(old steps)
  claim every step in result.steps[(old steps).size..] { not step.breaks(bar) }
  claim result.runs_its_course((old steps).size, bar, original)

  loop {
    invariant is_unbroken(plot, steps) and world == world_at(plot, steps, steps.size)
    invariant every at, each in steps { at < (old steps).size or each.is_due(bar, original) }
    decreases (Int(world.mishap is not none), world.untried_count(), world.answers_left())

    step = if world.next_choice(bar) is some(natural) {
      insisted = world.insisted_choice(natural, bar, original)
      overruled: Choice? = if insisted is none { none } else { natural }
      Step { before: world, event: :choice(insisted else natural), overruled }
    } else {
      mishap = world.mishap else break
      if mishap.strike(world.scene) is none { break }
      Step { before: world, event: :mishap(mishap) }
    }

    world = step.after()
    steps.push(step)
  }

  Tale { plot, steps, end: world.scene }
}

// What a listener put in place of this same choice in the original story. If that's barred or can't
// be done, the animal holds back, since the choice itself is still ruled out.
fn World.insisted_choice(self, natural: Choice, bar: Bar?, original: [Step]) -> Choice? {
  proved require @is_motivated(natural) and @is_open(natural.act)

  claim if result is some(choice) {
    @is_motivated(choice)
      and not is_barred(choice.act, bar)
      and choice.act.actor() == natural.act.actor()
      and (@question is none or @is_open(choice.act))
  }

  claim if result is some(choice) {
    any step in original {
      step.overruled?.act == natural.act
        and (step.act() == choice.act or choice.act == natural.act.opposite())
    }
  }

  claim if result is none { not @rules_out(natural.act, bar, original) }

  step = try original.first_where(each => {
    each.overruled?.act == natural.act and each.before.mishap == @mishap
  })

  insisted = @possibilities(natural)
    .first_where(choice => choice.act == step.act() and not is_barred(choice.act, bar))
  other_side = natural.act.opposite()
  if insisted is not none or is_barred(other_side, bar) { return insisted }
  @minds[natural.act.actor()].consider(@scene, other_side)
}

// The scene just after a step.
pub fn Tale.scene_after(self, at: Size) -> Scene {
  if @steps.get(at + 1) is some(next) { next.before.scene } else { @end }
}
