import ./morals { fables_at }
import ./plots { Start }
import ./samples { AnyTale, fox_and_crow, sheep_and_protector, tales_of }
import ./tales { Tale }

fn reasons(plot: Plot) -> List<Text> { Tale(plot).steps.map(step => why_step(plot, step)) }

test "the fox knew what he was about, and the crow didn't" {
  expect reasons(fox_and_crow()) == [
    "The Fox chose to flatter the Crow because he wanted something to eat. He knew that the Crow was vain. He expected her to sing. He meant all along to snatch the cheese.",
    "The Crow chose to sing because she wanted to be admired. She took the Fox to be kind, when really he was sly. She believed what she was told, and that was her mistake. She supposed that the Fox would then hand the cheese back.",
    "The Fox chose to snatch the cheese because he wanted something to eat. That mattered more to him than fair play.",
  ]
}

test "the sheep mistook her protector, and then hoped against hope" {
  sheep = reasons(sheep_and_protector())
  expect sheep[0].contains("She took the Lion to be kind, when really he was proud.")
  expect sheep[0].ends_with("She supposed that the Lion would then ask nothing in return.")

  // She's timid, but that changed nothing.
  expect sheep[1].contains("He took the Sheep to be kind. ")
  expect sheep[3].ends_with("She expected to be refused, but thought it worth a try.")
}

test "every choice can be explained, by the want that it was made for" (any_tale: AnyTale) {
  tale = any_tale.tale()
  for step in tale.steps {
    :choice(choice) = step.event else continue
    expect why_step(tale.plot, step).contains("wanted {choice.want.phrase}.")
  }
}

test "the replay behind a moral about disbelief never shows the hero disbelieved" {
  var fables = List<Fable>()
  for tale in tales_of(each(Nature.sly, :proud), each(Start.hungry, :homeless)) {
    for at in 0..tale.steps.size {
      fables.append(fables_at(tale, at, moral => moral.outcome is :disbelieved))
    }
  }

  expect not fables.is_empty()
  for fable in fables {
    for step in fable.counterfactual().steps[fable.at..] {
      if step.act()?.target() != fable.hero { continue }
      line = telling.step_text(fable.tale.plot, step)
      for doubt in ["don't believe", "don't trust", "heard your stories"] {
        expect not line.contains(doubt)
      }
    }
  }
}
