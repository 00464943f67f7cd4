// Ordering and hearing a story, and the sessions that the other tests of the conversation start
// from. Those are in asking, insisting, starring, offering and copying.tests.
import ./helpers { fable_of, run_together }
import ./listeners { Interruptions }
import ./samples { sheep_and_protector }
import ./tales { Tale }

// Enough for the common stories of a small cast.
pub const test_attempts = 1200

pub const flattery = "those who listen to flattery lose what they have"

pub fn ordered(lines: [Str]) -> Session {
  var session = Session(test_attempts)
  for line in lines { _ = session.reply(line) }
  session
}

// He has told this many lines of the story in which the Lion enslaves the Sheep, at line 3 of 5.
pub fn telling_of_protector(told: Size) -> Session {
  telling_of(fable_of(Tale(sheep_and_protector()), :demand_protector, :lose_freedom), told)
}

pub fn telling_of(fable: Fable, told: Size) -> Session {
  var page = Page()
  var session = Session {
    attempts: 0,
    repertoire: Repertoire(fable.tale.plot.roles.map(role => role.species), 0),
    moral: fable.moral,
    recital: Recital.begin(fable, none, edit page),
  }

  for _ in 0..told { _ = session.reply("") }
  session
}

// He has told two lines of the Fox and the Crow, heard these lines and then offered casts.
pub fn offering_casts(lines: [Str]) -> Session {
  var session = ordered([flattery, "star crow", "cast fox crow", "tell", "", ""])
  for line in lines { _ = session.reply(line) }
  session.attempts = 200
  expect hear(edit session, "casts").starts_with(
    "Any of these casts would do. Type a letter. a. the Crow and the Fox b. the Cat and the Crow"
  )
  session
}

// From now on, he finds no other story.
pub fn use_up_stories(edit session: Session) { session.stories_begun = 1000 }

pub fn offered_casts(session: Session) -> List<Cast> {
  if session.offer is some(:casts(casts)) { casts } else { [] }
}

// The reply, with its lines run together.
pub fn hear(edit session: Session, line: Str) -> Text { run_together(session.reply(line)) }

test "he asks for whatever the order lacks" {
  var session = Session(test_attempts)
  expect hear(edit session, "tell") == "Give me a moral. Type morals to see how."
  expect hear(edit session, flattery).ends_with("Pick a cast, as in: cast fox, crow")
  expect hear(edit session, "") == "Pick a cast, as in: cast fox, crow"
  expect hear(edit session, "cast fox, crow")
    == "The cast is the Fox and the Crow. Type tell when you're ready."
}

test "he tells a story a line at a time, and then its moral" {
  var session = ordered([flattery, "cast fox crow"])
  expect hear(edit session, "tell").starts_with("In a wood at the edge of a farm there lived")
  expect hear(edit session, "").starts_with("1. The Fox came upon the Crow")
  expect hear(edit session, "") == "2. The Crow drew herself up and sang, and down fell the cheese."
  expect hear(edit session, "rest")
    .ends_with("MORAL: Those who listen to flattery lose what they have.")
  expect hear(edit session, "").starts_with("That's the end.")
}

test "he says so if he finds no story, or no other" {
  var session = ordered(["moral 3 a", "cast mouse frog"])
  expect hear(edit session, "tell").starts_with(
    "I can find no story with the Mouse and the Frog in which those who demand a protector lose their freedom because of it."
  )
  expect not hear(edit session, "rest").contains("MORAL")

  session = ordered(["those who refuse to help are left without help", "cast fox crow"])
  var stories = List<Text>()
  while not hear(edit session, "another").starts_with("I can find no other story") {
    stories.push(hear(edit session, "rest"))
  }

  expect stories.size > 1 and Set.of(stories).size == stories.size
}

test "a new order ends the old story, and a mistyped one doesn't" {
  var session = ordered([flattery, "cast fox crow", "tell", ""])
  expect hear(edit session, "cast fox dragon").contains("dragon")
  expect hear(edit session, "").starts_with("2. ")
  _ = hear(edit session, "those who flatter eat well")
  expect hear(edit session, "rest").ends_with("MORAL: Those who flatter eat well.")
}

test "he names those who have no part" {
  var session = ordered(["those who help others win a friend", "cast mouse frog ant owl sheep"])
  expect hear(edit session, "tell").starts_with("(This one has no part for the ")
}

test "when he finds no story, he says what he could prove" {
  var session = ordered(["those who listen to flattery eat well", "cast fox crow"])
  expect hear(edit session, "tell").contains("moral 7 c: lose what they have")
  _ = hear(edit session, "moral 7 c")
  expect hear(edit session, "rest")
    .ends_with("MORAL: Those who listen to flattery lose what they have.")

  _ = hear(edit session, "moral 3 a")
  expect hear(edit session, "tell")
    .ends_with("I can prove nothing about that conduct. Type casts to find a better cast.")
}

test "whatever the listeners say, he answers, and a story that he began can be finished" (
  interruptions: Interruptions,
) {
  var session = Session(60)
  for line in ["those who ask for help find help", "cast fox crow lion mouse", "rest"] {
    _ = session.reply(line)
  }

  expect session.recital is not none

  for interruption in interruptions {
    for line in interruption.lines() { expect not session.reply(line).lines.is_empty() }
  }

  _ = session.reply("rest")
  expect session.recital?.is_over else true
}
