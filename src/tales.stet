// Plays a plot out, one choice at a time, until nobody has anything more to do.
import ./dealings { Act, Deal, Kind, Seat, max_players }
import ./minds { Choice, Mind }
import ./plots { Fortune, Plot }
import ./scene { Scene }

// The kinds of dealing that one animal has tried on another, and whether it has been refused.
data Approaches {
  has_tried: [Bool; Kind.all.size] = [false; Kind.all.size],
  was_refused: Bool = false,
}

// All that there is to know at one moment of a story.
pub type World {
  pub readonly scene: Scene,
  pub readonly minds: List<Mind>,
  pub readonly question: Act? = none,  // The active side of a choice that has to be made now.
  pub readonly fortune: Fortune?,      // The turn of fortune, while it's still to come.

  // Nobody tries the same thing twice, until fortune turns. That's why every story ends.
  approaches: [[Approaches; max_players]; max_players] =
    [[Approaches {}; max_players]; max_players],
}
  claim every seat, mind in @minds { mind.seat == seat }

// Whether the animal who makes this choice has a motive for it, going by its own mind.
pub spec fn World.is_motivated(self, choice: Choice) -> Bool {
  choice.act.actor() < @minds.size and @minds[choice.act.actor()].has_motive(@scene, choice)
}

fn World.new(plot: Plot) -> World {
  minds = List.filled_by(plot.roles.size, seat => plot.mind(seat))
  World { scene: plot.opening_scene(), minds, fortune: plot.fortune }
}

// The choices that are open to an animal now, each with its motive.
fn World.options(self, seat: Seat) -> List<Choice> {
  require seat < @minds.size

  claim every choice in result { choice.act.actor() == seat and @is_motivated(choice) }

  mind = @minds[seat]
  if @question is some(act) {
    return [act, act.opposite()].filter_map(side => mind.consider(@scene, side))
  }

  var options = List<Choice>()
  for answerer in 0..@scene.player_count {
    approaches = @approaches[seat][answerer]
    for kind in Kind.all {
      deal = Deal { kind, proposer: seat, answerer }
      if approaches.has_tried[Int(kind)] or not @scene.allows(deal) { continue }
      choice = mind.consider(@scene, Act { deal, move: :propose }) else continue

      // Hope alone doesn't send an animal back to one who has refused it.
      if not (choice.is_long_shot and approaches.was_refused) { options.push(choice) }
    }
  }

  options
}

// What happens next if every animal is left to itself. Between dealings, the one who has most to
// gain goes first, and long shots go last.
fn World.next_choice(self) -> Choice? {
  claim if result is some(choice) { @is_motivated(choice) }

  var candidates = List<Choice>()
  for seat in 0..@minds.size {
    invariant every choice in candidates { @is_motivated(choice) }

    candidates.append(@options(seat).filter(choice => choice.is_willing()))
  }

  candidates.min_by(choice => (choice.is_long_shot, -choice.gain))
}

fn World.perform(edit self, act: Act) {
  edit approaches = @approaches[act.deal.proposer][act.deal.answerer]
  approaches.has_tried[Int(act.deal.kind)] = true
  if act.move is :refuse { approaches.was_refused = true }
  @scene = @scene.after(act, act.deal.is_true())
  @question = act.sequel()
}

pub type Event = choice(Choice) | fortune(Fortune)

// One thing that happens in a story.
pub type Step { pub readonly before: World, pub readonly event: Event }
  // Every animal acts for a want of its own, going by what it believes at the time.
  claim if @event is :choice(choice) { @before.is_motivated(choice) }

pub fn Step.act(self) -> Act? {
  if @event is :choice(choice) { choice.act } else { none }
}

pub type Tale { pub readonly plot: Plot, pub readonly steps: List<Step>, pub readonly end: Scene }

pub fn Tale.new(plot: Plot) -> Tale {
  claim result.plot == plot

  carry_on(plot, [], World(plot))
}

fn carry_on(plot: Plot, take steps: List<Step>, take world: World) -> Tale {
  loop {
    if world.next_choice() is some(choice) {
      steps.push(Step { before: world, event: :choice(choice) })
      world.perform(choice.act)
      continue
    }

    fortune = world.fortune else break
    scene = fortune.strike(world.scene) else break
    steps.push(Step { before: world, event: :fortune(fortune) })
    world = World { scene, minds: world.minds, fortune: none }
  }

  Tale { plot, steps, end: world.scene }
}

// The scene just after a step.
pub fn Tale.scene_after(self, at: Size) -> Scene {
  if @steps.get(at + 1) is some(next) { next.before.scene } else { @end }
}
