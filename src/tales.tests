import ./animals { Nature }
import ./samples {
  AnyPlot, AnyTale, assorted_tales, fox_and_crow, lion_and_mouse, sheep_and_protector,
}

fn outline(tale: Tale) -> List<Text> {
  tale.steps.map(step => match step.event {
    :choice(choice) => {
      actor = tale.plot.roles[choice.act.actor()].species
      "{actor.name} {choice.act.deal.kind.name} {choice.act.move.name} for {choice.want.name}"
    }
    :mishap(mishap) => "{mishap.kind.name}"
  })
}

test "the fox and the crow" {
  expect outline(Tale(fox_and_crow())) == [
    "fox flatter propose for food",
    "crow flatter agree for praise",
    "fox flatter betray for food",
  ]
}

test "the lion and the mouse" {
  expect outline(Tale(lion_and_mouse())) == [
    "mouse ask_mercy propose for freedom",
    "lion ask_mercy agree for kindness",
    "net",
    "lion ask_rescue propose for freedom",
    "mouse ask_rescue agree for gratitude",
  ]
}

test "the sheep who wanted a protector" {
  expect outline(Tale(sheep_and_protector())) == [
    "sheep ask_protection propose for safety",
    "lion ask_protection agree for mastery",
    "lion ask_protection betray for mastery",
    "sheep ask_mercy propose for freedom",
    "lion ask_mercy refuse for mastery",
  ]
}

test "the events of a story, acted out from its opening, give its scenes and its ending" (
  any_tale: AnyTale,
) {
  tale = any_tale.tale()
  var scene = tale.plot.opening_scene()
  for step in tale.steps {
    expect step.before.scene == scene
    scene = match step.event {
      :choice(Choice { act, .. }) => scene.after(act, act.deal.kind.manner is not :trick)
      :mishap(mishap) => mishap.strike(scene) else panic("the mishap changes something")
    }
  }

  expect tale.end == scene
}

test "a story ends with every question answered, and nothing tried twice in a season" (
  any_tale: AnyTale,
) {
  tale = any_tale.tale()
  var seen = List<Act>(), awaited: Act? = none
  for step in tale.steps {
    act = step.act() else {
      expect awaited is none
      seen.clear()
      continue
    }

    if awaited is some(question) {
      expect act == question or act == question.opposite()
    } else {
      expect act.move == :propose or (act.move == :hold_back and step.overruled is not none)
      expect step.before.scene.allows(act.deal)
    }

    expect not seen.has(act)
    seen.push(act)
    awaited = act.sequel()
  }

  expect awaited is none
}

test "an animal's choices don't depend on natures that it doesn't know" (
  any_plot: AnyPlot,
  other_natures: [Nature; 4],
) {
  plot = any_plot.plot()
  for step in Tale(plot).steps {
    actor = (step.act() else continue).actor()
    if plot.roles[actor].nature.is_shrewd { continue }

    var changed = copy plot
    for seat in 0..plot.roles.size {
      if seat != actor { changed.roles[seat].nature = other_natures[seat] }
    }

    changed_world = World { ..step.before, minds: World(changed).minds }
    expect changed_world.options(changed_world.minds[actor])
      == step.before.options(step.before.minds[actor])
  }
}

test "no animal, however shrewd, can read another's mind or foresee the mishap" (
  any_tale: AnyTale,
  other_minds: [Mind; 4],
  mishap: Mishap?,
) {
  for step in any_tale.tale().steps {
    actor = (step.act() else continue).actor()
    var minds = copy step.before.minds
    for seat in 0..minds.size {
      if seat != actor { minds[seat] = Mind { ..other_minds[seat], seat } }
    }

    changed_world = World { ..step.before, minds, mishap }
    expect changed_world.intention(minds[actor], none) == step.before.intention(minds[actor], none)
  }
}

test "a sly fox who doesn't know that a crow is wise to him expects her to believe him" {
  var plot = fox_and_crow()
  plot.roles[1].nature = :wise
  world = World(plot)
  lure = Deal { kind: :lure, proposer: 0, answerer: 1 }
  expect world.minds[0].opinion(world.scene, 1) == :wise
  expect not world.minds[1].believes(world.scene, lure)

  // With nothing to eat, she'd run after a feast that she believed in.
  var scene = copy world.scene
  scene.lots[1].food = 0
  expect world.minds[0].outlook(scene, Act { deal: lure, move: :propose }).last_move == :agree
  expect world.minds[1].outlook(scene, Act { deal: lure, move: :propose }).last_move == :refuse
}

test "a replay with nothing barred is the same story" (any_tale: AnyTale) {
  tale = any_tale.tale()
  for at in 0..tale.steps.size { expect tale.replayed(at, none) == tale }
}

test "a crow who is barred from listening to flattery stays silent" {
  expect outline(Tale(fox_and_crow()).replayed(1, Bar { seat: 1, conduct: :heed_flattery }))
    == ["fox flatter propose for food", "crow flatter refuse for ease"]
}

test "a bar holds back only its own animal, and only from that conduct" {
  tale = Tale(fox_and_crow())
  bar = each(Bar { seat: 1, conduct: :flatter }, Bar { seat: 0, conduct: :heed_flattery })
  expect tale.replayed(0, bar) == tale
}

test "a lion who is barred from showing mercy still meets with the net" {
  expect outline(Tale(lion_and_mouse()).replayed(1, Bar { seat: 0, conduct: :show_mercy })) == [
    "mouse ask_mercy propose for freedom",
    "lion ask_mercy refuse for mastery",
    "net",
    "lion ask_rescue propose for freedom",
    "mouse ask_rescue refuse for revenge",
    "lion offer_reward propose for freedom",
    "mouse offer_reward refuse for revenge",
  ]
}

test "whatever is barred, every question in a replay gets its answer" (any_tale: AnyTale) {
  tale = any_tale.tale()
  for at, step in tale.steps {
    act = step.act() else continue
    for conduct in Conduct.all.filter(each => each.includes(act)) {
      replay = tale.replayed(at, Bar { seat: act.actor(), conduct })
      for index, asked in replay.steps {
        question = asked.act()?.sequel() else continue
        expect replay.steps.get(index + 1)?.act()?.active_side() == question
      }
    }
  }
}

// Expects no replay of the story to do what a listener overruled, unless the bar forces it.
fn check_overruled_acts(tale: Tale) {
  for at, step in tale.steps {
    act = step.act() else continue
    ruled_out = tale.steps[at..].map(each => (each.overruled?.act, each.before.mishap))
    for conduct in Conduct.all.filter(each => each.includes(act)) {
      bar = Bar { seat: act.actor(), conduct }
      for replayed in tale.replayed(at, bar).steps[at..] {
        done = replayed.act() else continue
        expect is_barred(done.opposite(), bar) or not ruled_out.has((done, replayed.before.mishap))
      }
    }
  }
}

test "a replay of a drawn story doesn't go back to what a listener ruled out" (any_tale: AnyTale) {
  check_overruled_acts(any_tale.tale())
}

test "nor does a replay of an eventful one" {
  for tale in assorted_tales() { check_overruled_acts(tale) }
}

test "a lion who is made to keep his word has a want for that too" {
  tale = Tale(sheep_and_protector())
  [honest] = tale.alternatives(2) else panic("there's one other side to the choice")
  changed = tale.insisting(2, honest)
  expect outline(changed)[..3]
    == outline(tale)[..2] + ["lion ask_protection keep_faith for conscience"]
  expect changed.end.lots[0].misery() == 0

  // Insisting again puts it back.
  expect changed.insisting(2, changed.alternatives(2)[0]) == tale
}

test "a fox who is told not to flatter doesn't do it a moment later" {
  tale = Tale(fox_and_crow())
  for choice in tale.alternatives(0) {
    expect not outline(tale.insisting(0, choice)).has("fox flatter propose for food")
  }
}

test "every choice can be overruled, and no mishap can" (any_tale: AnyTale) {
  tale = any_tale.tale()
  for at, step in tale.steps {
    expect tale.alternatives(at).is_empty() == (step.event is :mishap(_))
  }
}
