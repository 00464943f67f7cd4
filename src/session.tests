// Enough for the common stories of a small cast.
const test_attempts = 1200

fn ordered(lines: [Str]) -> Session {
  var session = Session(test_attempts)
  for line in lines { _ = session.reply(line) }
  session
}

// The reply, with its lines run together.
fn Session.hear(edit self, line: Str) -> Text {
  @reply(line).lines.join(" ").words().list().join(" ")
}

const flattery = "those who listen to flattery lose what they have"

test "he asks for whatever the order lacks" {
  var session = Session(test_attempts)
  expect session.hear("tell") == "Give me a moral. Type morals to see how."
  expect session.hear(flattery).ends_with("Pick a cast, as in: cast fox, crow")
  expect session.hear("") == "Pick a cast, as in: cast fox, crow"
  expect session.hear("cast fox, crow")
    == "The cast is the Fox and the Crow. Type tell when you're ready."
}

test "he tells a story a line at a time, and then its moral" {
  var session = ordered([flattery, "cast fox crow"])
  expect session.hear("tell").starts_with("In a wood at the edge of a farm there lived")
  expect session.hear("").starts_with("1. The Fox came upon the Crow")
  expect session.hear("") == "2. The Crow drew herself up and sang, and down fell the cheese."
  expect session.hear("rest").ends_with("MORAL: Those who listen to flattery lose what they have.")
  expect session.hear("").starts_with("That's the end.")
}

test "he says so if he finds no story, or no other" {
  var session = ordered(["moral 3 a", "cast mouse frog"])
  expect session.hear("tell").starts_with(
    "I can find no story with the Mouse and the Frog in which those who demand a protector lose their freedom because of it."
  )
  expect not session.hear("rest").contains("MORAL")

  session = ordered(["those who refuse to help are left without help", "cast fox crow"])
  var stories = List<Text>()
  while not session.hear("another").starts_with("I can find no other story") {
    stories.push(session.hear("rest"))
  }

  expect stories.size > 1 and Set.of(stories).size == stories.size
}

test "a new order ends the old story, and a mistyped one doesn't" {
  var session = ordered([flattery, "cast fox crow", "tell", ""])
  expect session.hear("cast fox dragon").contains("dragon")
  expect session.hear("").starts_with("2. ")
  _ = session.hear("those who flatter eat well")
  expect session.hear("rest").ends_with("MORAL: Those who flatter eat well.")
}

test "he names those who have no part" {
  var session = ordered(["those who help others win a friend", "cast mouse frog ant owl sheep"])
  expect session.hear("tell").starts_with("(This one has no part for the ")
}

test "a listener can ask about any choice that has been told" {
  var session = ordered([flattery, "cast fox crow"])
  expect session.hear("why") == "I haven't begun a story yet."
  _ = session.hear("tell")
  expect session.hear("why") == "Nobody has made a choice yet."
  _ = session.hear("")
  expect session.hear("why?").starts_with("On 1: The Fox chose to flatter the Crow because")
  expect session.hear("why crow") == "The Crow has made no choice in what I've told."
  expect session.hear(each("why 0", "why 2", "why 99999999999999999999"))
    .starts_with("I haven't told a line")

  _ = session.hear("rest")
  expect session.hear("why 2").starts_with("On 2: The Crow chose to sing")
  expect session.hear("why the fox").starts_with("On 3: ")
  expect session.hear("Why did the Fox flatter the Crow?").starts_with("On 1: ")
}
