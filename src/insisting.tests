// Conversations in which a listener insists on another choice.
import ./listeners { LinesTold, Words, line_pointed_to }
import ./session { flattery, hear, ordered, telling_of_protector }

test "he carries on from a changed choice, and admits the new moral" {
  var session = ordered([flattery, "cast fox crow", "tell", "", ""])
  if each(false, true) { _ = hear(edit session, "rest") }
  expect hear(edit session, "insist the crow").contains(`2. "No, thank you," said the Crow.`)
  expect hear(edit session, "why").contains("You insisted, so I let that want win.")
  expect hear(edit session, "why 3").starts_with("I haven't told a line")

  ending = hear(edit session, "rest")
  expect ending.contains(
    "this no longer shows that those who listen to flattery lose what they have"
  )
  expect ending.ends_with("MORAL: Those who think twice keep what they have.")
}

test "he asks which way, if there are several" {
  var session = ordered([flattery, "cast fox crow", "tell", ""])
  expect hear(edit session, "a") == "I haven't offered a choice with that letter."
  expect hear(edit session, "insist").contains("a. hold back rather than flatter the Crow b. ")
  expect hear(edit session, "z") == "I haven't offered a choice with that letter."
  expect hear(edit session, "a")
    .ends_with("1. The Fox had half a mind to flatter the Crow, but thought better of it.")
  expect hear(edit session, "rest").ends_with("MORAL: Those who think twice go hungry.")
}

test "insisting in words lists the first-named animal's choices, and changes nothing" {
  var session = telling_of_protector(5)
  before = copy session
  line = each(
    "insist that the lion keep his word",
    "insist that the lion refuse the sheep",
    "No, the Lion should be kind at line 3!",
    "insist lion 99999999999999999999",
  )
  expect session.reply(line).lines == [
    "Which of the Lion's choices should change? Type insist and its line number.",
    "  2. drive the bully off",
    "  3. make the Sheep his servant",
    "  5. keep his servant",
  ]
  expect session == before
}

test "words that name no animal change nothing, not even what's on offer" {
  var session = ordered([flattery, "cast fox crow", "tell", "", "insist"])
  before = copy session
  line = each("insist horse", "no thanks", "insist 1 1", "insist line", "insist the", "no the 1")
  expect hear(edit session, line) == "Tell me which line or animal you mean, as in: insist 2"
  expect session == before
}

test "he lists only choices that he has told" {
  var session = ordered([flattery, "cast fox crow"])
  expect hear(edit session, each("insist that the crow sing", "no thanks"))
    == "I haven't begun a story yet."
  _ = hear(edit session, "tell")
  _ = hear(edit session, "")
  expect hear(edit session, "insist that the crow sing")
    == "The Crow has made no choice in what I've told."
  expect hear(edit session, "insist that the owl sing")
    == "The Owl has made no choice in what I've told."
  expect hear(edit session, "insist that the fox go home")
    .ends_with("line number. 1. flatter the Crow")
}

test "an ending that proves nothing gets no moral" {
  var session = ordered([flattery, "cast fox crow", "tell", "rest", "insist 3"])
  ending = hear(edit session, "rest")
  expect ending.ends_with("proves no moral that I know.") and not ending.contains("MORAL")
}

test "he keeps the moral if the change makes no difference to it" {
  var session = ordered(["moral 3 a", "cast sheep wolf lion", "tell", "rest", "insist 4", "a"])
  expect hear(edit session, "rest").ends_with(
    "it comes to the same thing. MORAL: Those who demand a protector lose their freedom."
  )
}

test "when I insist, either the choice that I pointed to changes, or nothing does" (
  words: Words,
  told: LinesTold,
) {
  var session = telling_of_protector(told)
  before = copy session
  var reply =
    hear(edit session, "{each("insist", "no")} {words.map(word => word.text()).join(" ")}")
  line = line_pointed_to(words, told) else {
    expect session == before and not reply.contains("Very well")
    return
  }

  if reply.contains("Type a letter.") { reply = hear(edit session, "a") }
  expect reply.starts_with("Very well. It went like this instead. {line}. ")
  expect hear(edit session, "why {line}").contains("You insisted")
}
