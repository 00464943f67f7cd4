import ./ledgers { histories }
import ./plots { Role }
import ./samples { AnyTale, assorted_tales, fox_and_crow, lion_and_mouse, sheep_and_protector }

fn paragraphs(tale: Tale) -> List<Text> {
  [opening(tale.plot)] + tale.steps.map(step => step_text(tale.plot, step)) + [ending(tale)]
}

test "the fox and the crow, in words" {
  expect paragraphs(Tale(fox_and_crow())) == [
    "In a wood at the edge of a farm there lived a sly Fox and a vain Crow. The Fox had eaten nothing for days.",
    `The Fox came upon the Crow, who had a cheese in her mouth. "How splendid you look!" he said. "If your voice is half as fine, you have no equal in the wood. Won't you sing?"`,
    "The Crow drew herself up and sang, and down fell the cheese.",
    `The Fox snapped it up. "A fine voice," he said. "A pity about the wits."`,
    "And so the Crow was left with nothing to eat.",
  ]
}

test "a title names the animals in the order of the opening" {
  expect title(fox_and_crow()) == "THE FOX AND THE CROW"
  expect title(sheep_and_protector()) == "THE SHEEP, THE WOLF AND THE LION"
}

test "a kindness is remembered" {
  expect paragraphs(Tale(lion_and_mouse()))[5].starts_with("The Mouse had not forgotten")
}

test "a bully doesn't prowl about the door of one who has no home" {
  tale = Tale(Plot {
    roles: [
      Role { species: :bear, nature: :fierce, start: :hungry },
      Role { species: :stork, nature: :spiteful, start: :homeless },
    ],
  })

  expect paragraphs(tale).first_where(line => line.contains("Do your worst"))
    == `"Do your worst," said the Stork. So the Bear took to prowling after her, night after night.`
}

test "an answer speaks of a door or a fireside only if the answerer has a home" {
  for tale in assorted_tales() {
    accounts = histories(tale)
    for at, step in tale.steps {
      act = step.act() else continue
      line = step_text(tale.plot, step)
      if act.move is :agree | :refuse and (line.contains("door") or line.contains("fire")) {
        expect accounts[act.actor()][at].house is not none
      }
    }
  }
}

test "every story can be told, in whole sentences" (any_tale: AnyTale) {
  for paragraph in paragraphs(any_tale.tale()) {
    expect paragraph.trim_chars("\"").get(0) is some('A'..='Z')
    expect paragraph.trim_chars("\"").bytes.last() is some('.' | '!' | '?')
    expect paragraph.count("\"") % 2 == 0 and not paragraph.contains("the bully")
  }
}
