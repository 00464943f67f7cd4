import ./samples { AnyTale, fox_and_crow, sheep_and_protector }
import ./tales { Tale }

fn reasons(plot: Plot) -> List<Text> { Tale(plot).steps.map(step => why_step(plot, step)) }

test "the fox knew what he was about, and the crow didn't" {
  expect reasons(fox_and_crow()) == [
    "The Fox chose to flatter the Crow because he wanted something to eat. He knew that the Crow was vain. He expected her to sing. He meant all along to snatch the cheese.",
    "The Crow chose to sing because she wanted to be admired. She took the Fox to be kind, when really he was sly. She believed what she was told, and that was her mistake. She supposed that the Fox would then hand the cheese back.",
    "The Fox chose to snatch the cheese because he wanted something to eat. That mattered more to him than fair play.",
  ]
}

test "the sheep mistook her protector, and then hoped against hope" {
  sheep = reasons(sheep_and_protector())
  expect sheep[0].contains("She took the Lion to be kind, when really he was proud.")
  expect sheep[0].ends_with("She supposed that the Lion would then ask nothing in return.")

  // She's timid, but that changed nothing.
  expect sheep[1].contains("He took the Sheep to be kind. ")
  expect sheep[3].ends_with("She expected to be refused, but thought it worth a try.")
}

test "every choice can be explained, by the want that it was made for" (any_tale: AnyTale) {
  tale = any_tale.tale()
  for step in tale.steps {
    :choice(choice) = step.event else continue
    expect why_step(tale.plot, step).contains("wanted {choice.want.phrase}.")
  }
}
