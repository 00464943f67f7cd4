// What the fabulist says about himself and what he has to offer.
import ./animals { Species }
import ./commands { Confusion, letter }
import ./conduct { Conduct }
import ./layout { Page }
import ./outcomes { Outcome }
import ./wording { series }

pub fn greeting() -> Page {
  var page = Page()
  page.say("FABLES MADE TO ORDER")
  page.say("Give me a moral and some animals, and I'll find a story that proves it. Try:")
  page.gap()
  page.line("    those who demand a protector lose their freedom")
  page.line("    cast sheep, wolf, lion")
  page.line("    tell")
  page.gap()
  page.say("Type morals or animals to see what I have, or help for the rest.")
  page
}

const help_lines: List<(Text, Text)> = [
  ("morals", "List the two halves that a moral is made of."),
  ("those who ...", "Order a moral. Or pick its halves, as in: moral 3 a"),
  ("animals", "List the animals."),
  ("cast fox, crow", "Pick two or more of them."),
  ("star hare", "Say whom the moral is about. To clear it: star anyone"),
  ("casts", "Find casts that suit the moral and the star."),
  ("tell", "Begin the story."),
  ("(an empty line)", "Hear what happens next."),
  ("rest", "Hear it to the end."),
  ("why", "Ask why an animal acted. Or: why 2, why did the crow sing?"),
  ("why moral", "Hear how it would have gone without the conduct."),
  ("insist", "Make it choose differently. Or: insist 2, insist crow"),
  ("copy", "Print the finished fable, to keep or read aloud."),
  ("another", "Hear a different story with the same moral and cast."),
  ("quit", "Say goodbye."),
]

pub fn help(edit page: Page) {
  for (command, meaning) in help_lines { page.item("  {command.pad_end(17)}", meaning) }
}

pub fn animals(edit page: Page) {
  for species in Species.all {
    natures = series(species.natures.map(nature => "{nature.name}"), "or")
    page.line("  {species.name.pad_end(13)}{species.strength.name.pad_end(10)}{natures}")
  }

  page.say("I choose each one's nature to suit the story. Only a bigger animal can bully another.")
}

pub fn morals(edit page: Page) {
  page.line("Those who...")
  for row in 0..max(Conduct.all.size, Outcome.all.size) {
    left = if Conduct.all.get(row) is some(conduct) { conduct.phrase } else { "" }
    right = if Outcome.all.get(row) is some(outcome) {
      "{letter(row)}. {outcome.phrase}"
    } else {
      ""
    }

    page.line("{"{row + 1}".pad_start(3)}. {left.pad_end(28)}{right}".trim_end())
  }

  page.say("Join one from each side, in words or as in: moral 3 a")
}

pub fn confusion(edit page: Page, reason: Confusion) {
  page.say(match reason {
    :unknown_command => "I didn't follow that. Type help to see what you can say."
    :unknown_animal(word) =>
      "I know no animal called \"{word}\". Type animals to see those that I do."
    :too_few_animals => "A fable needs at least two different animals, as in: cast fox, crow"
    :unknown_star => "Name one of my animals, as in: star hare"
    :no_story => "I haven't begun a story yet."
    :unfinished_story => "Let me finish the story first. Type rest."
    :not_a_choice => "Nobody chose that, so there's nobody to choose differently."
    :not_on_offer => "I haven't offered a choice with that letter."
    :no_moral => "I haven't drawn a moral from this story."
    :no_line_or_animal(verb) => "Tell me which line or animal you mean, as in: {verb.name} 2"
    :no_such_line => "I haven't told a line with that number."
    :no_choice_yet(none) => "Nobody has made a choice yet."
    :no_choice_yet(some(species)) => "The {species.title} has made no choice in what I've told."
    :unknown_conduct => "I don't know that conduct. Type morals to see what I can work with."
    :unknown_outcome(conduct) => """
      Those who {conduct.phrase}... but I didn't follow what becomes of them. Type morals to see the
      endings that I know.
      """
  })
}
