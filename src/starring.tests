// Conversations in which a listener names a star.
import ./commands { letter }
import ./session { Session, flattery, hear, ordered, telling_of_protector, test_attempts }

test "a star lasts through new morals and casts, and he won't begin without it" {
  var session = Session(test_attempts)
  expect hear(edit session, "star hare")
    == "The star is the Hare. Give me a moral. Type morals to see how."
  expect hear(edit session, "cast fox crow").ends_with("Give me a moral. Type morals to see how.")
  missing = "The Hare isn't in the cast. Type casts to find a better cast."
  expect hear(edit session, flattery).ends_with(missing)
  for line in ["tell", "another", "", "rest"] { expect hear(edit session, line) == missing }
  expect hear(edit session, "star anyone")
    == "Any animal may be the star. Type tell when you're ready."
  expect hear(edit session, "tell").starts_with("In a wood")
}

test "naming or clearing a star ends the story, and a mistyped one changes nothing" {
  var session = telling_of_protector(2)
  before = copy session
  expect hear(edit session, "star horse") == "Name one of my animals, as in: star hare"
  expect session == before
  _ = hear(edit session, each("star sheep", "star anyone"))
  expect hear(edit session, "why") == "I haven't begun a story yet."
}

// Each story that he has yet to begin, told to the end and followed by its replay.
fn other_stories(edit session: Session) -> List<Text> {
  var stories = List<Text>()
  loop {
    opening = hear(edit session, "another")
    if opening.starts_with("I can find no ") { return stories }
    stories.push("{opening} {hear(edit session, "rest")} {hear(edit session, "why moral")}")
  }
}

test "a star's stories are the usual ones in the usual order, less those about another animal" {
  var session = ordered(["those who help others win a friend", "cast lion mouse"])
  usual = other_stories(edit session)
  for star in ["Lion", "Mouse"] {
    _ = hear(edit session, "star {star}")
    stories = other_stories(edit session)
    expect 0 < stories.size < usual.size
    expect stories == usual.filter(story => story.contains("Had the {star} not helped"))
    expect hear(edit session, "another")
      == "I can find no other story with the Lion and the Mouse in which those who help others win a friend because of it, with the {star} as the star."
  }
}

test "with a star, he lists just the outcomes that he would tell a story for" {
  var session = ordered(["cast fox crow", each("star fox", "star crow")])
  conduct = each(5, 7)
  _ = hear(edit session, "moral {conduct} f")
  listing = hear(edit session, "tell")
  expect listing.starts_with("I can find no story")
  for outcome in 0..18 {
    order = "moral {conduct} {letter(outcome)}"
    _ = hear(edit session, order)
    expect listing.contains("{order}: ") == hear(edit session, "tell").starts_with("In a wood")
  }
}

test "he says so if he can prove nothing about that conduct in the star" {
  var session = ordered([flattery, "cast fox crow", "star fox"])
  expect hear(edit session, "tell").contains(
    "because of it, with the Fox as the star. With these animals I can prove nothing about that conduct in the Fox. "
  )
}
