// Conversations about casts, and about which offer a letter picks from.
import ./commands { letter }
import ./session {
  Session, flattery, hear, offered_casts, offering_casts, ordered, telling_of_protector,
  use_up_stories,
}

const not_offered = "I haven't offered a choice with that letter."

test "help lists star and casts, and casts needs a moral" {
  var session = Session(0)
  help = session.reply("help").lines
  expect help.any(line => line.starts_with("  star "))
    and help.any(line => line.starts_with("  casts "))
  expect hear(edit session, "casts") == "Give me a moral. Type morals to see how."
}

test "every cast that he offers has a story for my moral and my star" {
  moral = each("Those who help others win a friend.", "Those who refuse to help make an enemy.")
  star = each("anyone", "Mouse", "Lion")
  var offering = Session(60)
  for line in [moral, "star {star}", "casts"] { _ = offering.reply(line) }
  for position in 0..5 {
    var session = copy offering
    expect hear(edit session, letter(position)).ends_with("Type tell when you're ready.")
    expect hear(edit session, "tell").starts_with("In a wood")
    expect hear(edit session, "rest").ends_with("MORAL: {moral}")
    expect star == "anyone" or hear(edit session, "why moral").starts_with("Had the {star} not")
  }
}

test "picking a cast does just what typing it would" {
  var picked = offering_casts([])
  var typed = copy picked
  expect hear(edit picked, "b") == hear(edit typed, "cast cat, crow")
  expect picked == typed
}

test "an offer lapses when the story goes on" {
  var session = ordered([flattery, "cast fox crow", "tell", "", "insist", ""])
  expect hear(edit session, "a") == not_offered
}

test "casts lapse with a new order, or when a story begins, goes on or is changed" {
  offering = offering_casts([])
  for line in [
    flattery,
    "cast fox crow",
    "star crow",
    "star anyone",
    "a",
    "tell",
    "",
    "rest",
    "insist 2",
  ] {
    var session = copy offering
    _ = hear(edit session, line)
    expect hear(edit session, "a") == not_offered
  }
}

test "casts stay on offer through anything else" {
  var session = offering_casts(["rest"])
  use_up_stories(edit session)
  before = copy session
  for line in [
    "",
    "rest",
    "another",
    "why",
    "why moral",
    "help",
    "z",
    "sing",
    "star horse",
    "cast fox",
    "moral 99",
    "insist 9",
    "insist that the crow sing",
  ] {
    _ = hear(edit session, line)
    expect session == before
  }

  expect hear(edit session, "b").starts_with("The cast is the Cat and the Crow.")
}

test "a letter answers only the latest offer" {
  var session = offering_casts(["insist 1"])
  var other = copy session
  expect hear(edit session, "a").starts_with("The cast is the Crow and the Fox.")

  expect offered_casts(other).size > 2
  expect hear(edit other, "insist 1").starts_with("What should the Fox do")
  expect hear(edit other, "c") == not_offered
  expect hear(edit other, "a").starts_with("Very well.")
  expect hear(edit other, "a") == not_offered
}

test "finding no cast leaves the story, and the choices that he offered" {
  var session = telling_of_protector(5)
  expect hear(edit session, "insist 1").contains("Type a letter.")
  before = copy session
  expect hear(edit session, "casts") == "I can find no cast for that moral."
  expect session == before
}

const not_followed = "I didn't follow that. Type help to see what you can say."

test "the up arrow doesn't pick cast a, and throw our story away" {
  var session = offering_casts(["insist 2", "rest"])
  before = copy session
  expect hear(edit session, "\u{1b}[A") == not_followed
  expect session == before
}

test "an arrow or any other escaped key, anywhere in any command, changes nothing" {
  before = offering_casts(["insist 1"])
  var session = copy before
  for line in ["", "a", "rest", "insist 2", "no", "cast fox owl", "star fox", "why moral", "quit"] {
    for key in ["", "[A", "[B", "[C", "[D", "OA", "[1;5A", "[3~", "a"] {
      for at in 0..=line.size {
        expect hear(edit session, "{line[..at]}\u{1b}{key}{line[at..]}") == not_followed
        expect session == before
      }
    }
  }
}
