// The questions about a story that the judging of outcomes and morals asks.
import ./conduct { Conduct }
import ./dealings { Act, Seat }
import ./tales { Step, Tale }

// Whether the dealing that's under way at the step `at` is over before the step `later`.
pub spec fn is_later_dealing(tale: Tale, at: Int, later: Int) -> Bool {
  any between, step in tale.steps { at < between <= later and step.before.question is none }
}

// The first step after `at` that doesn't belong to the same dealing.
pub fn end_of_dealing(tale: Tale, at: Size) -> Size {
  claim result <= tale.steps.size
  claim every later in at..tale.steps.size {
    is_later_dealing(tale, at, later) == (result <= later)
  }

  for later in at + 1..tale.steps.size {
    if tale.steps[later].before.question is none { return later }
  }

  tale.steps.size
}

// Whether this step answers a proposer, either way, without taking it at its word.
pub fn is_wary(step: Step) -> Bool {
  some(Act { deal, move: :agree | :refuse }) = step.act() else return false
  mind = step.before.minds[deal.answerer]
  not mind.believes(step.before.scene, deal) or mind.expects_betrayal(step.before.scene, deal)
}

// Whether this step turns down the animal at `seat` without taking it at its word.
pub fn doubts(step: Step, seat: Seat) -> Bool {
  some(Act { deal, move: :refuse }) = step.act() else return false
  deal.proposer == seat and is_wary(step)
}

// Whether the step at `at` is help that the helper goes straight on to betray.
pub fn is_pretense(tale: Tale, at: Size) -> Bool {
  tale.steps[at].act() is some(act)
    and tale.steps.get(at + 1) is some(step)
    and step.act() is some(next)
    and next.move is :betray
    and next.actor() == act.actor()
}

// Whether the step at `at` leaves an animal with less food than it had.
pub fn costs_food(tale: Tale, seat: Seat, at: Size) -> Bool {
  tale.scene_after(at).lots[seat].food < tale.steps[at].before.scene.lots[seat].food
}

// Whether the step at `at` puts an animal out of the home that it lives in, even as a guest.
pub fn costs_home(tale: Tale, seat: Seat, at: Size) -> Bool {
  home = tale.steps[at].before.scene.lots[seat].home
  home is not none and tale.scene_after(at).lots[seat].home != home
}

// Whether someone took an animal's food by a trick or a threat, in the steps `from..until`.
pub fn was_robbed(tale: Tale, seat: Seat, from: Size, until: Size) -> Bool {
  claim if result {
    any at in from..until { costs_food(tale, seat, at) }
  } else {
    is_unrobbed(tale, seat, from, until)
  }

  for at in from..until {
    act = tale.steps[at].act() else continue
    proof is_given_or_taken(tale, seat, at)
    if costs_food(tale, seat, at) and act.deal.kind.manner is :trick | :threat { return true }
  }

  false
}

// Whether nobody gets any of an animal's food in the steps `from..until`, except as it chooses.
pub spec fn is_unrobbed(tale: Tale, seat: Seat, from: Size, until: Size) -> Bool {
  every at in from..until {
    if tale.steps[at].act() is some(act) and costs_food(tale, seat, at) { act.is_gift_of(seat) }
  }
}

// The code knows a robbery by its manner, a trick or a threat, but the claims speak of any loss
// that isn't a gift. This lemma links the two, by carrying the claim on `Scene.after` over to a
// step of a story.
pub proof fn is_given_or_taken(tale: Tale, seat: Seat, at: Size) {
  require at < tale.steps.size

  claim if tale.steps[at].act() is some(act) and costs_food(tale, seat, at) {
    act.is_gift_of(seat) or act.deal.kind.manner is :trick | :threat
  }
}

// Whether no mishap takes any of an animal's food, from the step at `from` on.
pub spec fn spares_food(tale: Tale, seat: Seat, from: Size) -> Bool {
  every at in from..tale.steps.size {
    if tale.steps[at].event is :mishap(_) { not costs_food(tale, seat, at) }
  }
}

// Whether an animal ends free and unafraid, and is a servant after a step only if it was before.
pub spec fn leaves_safe(tale: Tale, seat: Seat) -> Bool {
  last = tale.end.lots[seat]
  last.is_free() and not last.has(:fear) and every at in 0..tale.steps.size {
    if tale.scene_after(at).lots[seat].has(:servitude) {
      tale.steps[at].before.scene.lots[seat].has(:servitude)
    }
  }
}

// Whether nobody threatens an animal once it has been rid of fear for the last time.
pub spec fn leaves_in_peace(tale: Tale, seat: Seat) -> Bool {
  every at, step in tale.steps {
    if step.act() is some(act) and Conduct.bully.includes(act) and act.target() == seat {
      any later in at..tale.steps.size { tale.steps[later].before.scene.lots[seat].has(:fear) }
    }
  }
}
