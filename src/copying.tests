// Conversations in which a listener asks for a copy.
import ./layout { Page }
import ./listeners { Interruptions }
import ./session { Session, flattery, hear, offering_casts, ordered }

const unfinished = "Let me finish the story first. Type rest."

test "he gives a copy only once he has told the ending, or told it again" {
  var session = ordered([flattery, "cast fox crow"])
  expect hear(edit session, "copy") == "I haven't begun a story yet."
  for line in ["tell", "", "", ""] {
    _ = hear(edit session, line)
    expect hear(edit session, "copy") == unfinished
  }

  _ = hear(edit session, "")
  expect hear(edit session, "copy").contains("The Fox snapped it up.")
  _ = hear(edit session, each("insist 3", "tell"))
  expect hear(edit session, "copy") == unfinished
  _ = hear(edit session, "rest")
  expect hear(edit session, "copy").starts_with("THE ")
}

test "a copy has the changed line and the new moral, and none of the conversation" {
  var session = ordered([flattery, "cast fox crow", "rest", "why 2", "insist 2", "rest"])
  expect session.reply("copy").lines == [
    "THE CROW AND THE FOX",
    "",
    "In a wood at the edge of a farm there lived a vain Crow and a sly Fox. The Fox",
    "had eaten nothing for days.",
    "",
    `The Fox came upon the Crow, who had a cheese in her mouth. "How splendid you`,
    `look!" he said. "If your voice is half as fine, you have no equal in the wood.`,
    `Won't you sing?"`,
    "",
    `"No, thank you," said the Crow. And she kept a firm hold on the cheese.`,
    "",
    "And so the Fox was left with nothing to eat.",
    "",
    "MORAL: Those who think twice keep what they have.",
  ]
}

test "a copy with no moral stops at the ending" {
  var session = ordered([flattery, "cast fox crow", "rest", "insist 3", "rest"])
  expect session.reply("copy").lines.last() == "And so the Fox was left with nothing to eat."
}

test "a copy still says so if its moral is about another animal than the star" {
  var session = ordered([flattery, "cast fox crow", "star crow", "rest"])
  expect hear(edit session, "copy")
    .ends_with("MORAL: Those who listen to flattery lose what they have.")
  for line in ["insist 1", "a", "rest"] { _ = hear(edit session, line) }
  expect session.reply("copy").lines.last_items(2)
    == ["MORAL: Those who think twice go hungry.", "That's about the Fox, and not the Crow."]
}

test "a copy leaves the story and any offer as they were, even if he won't give it" {
  var session = offering_casts([each("why", "rest")])
  if each(false, true) {
    expect hear(edit session, "insist 1").contains("Type a letter.")
  }

  before = copy session
  _ = hear(edit session, "copy")
  expect session == before
}

// What a teacher would cut and paste, going only by what he has printed.
type Clippings {
  paragraphs: List<Text> = [],  // The opening, and then each line at its number.
  ending: Text? = none,
  moral: List<Text> = [],  // Its rows, as they were laid out.
}

const new_orders: List<Text> = [
  "The moral is to be", "The cast is", "The star is", "Any animal may",
]

fn Clippings.clip(edit self, rows: [Text]) {
  if rows[0].starts_with("THE ") { return }  // A copy isn't part of the telling.
  for at, row in rows {
    if new_orders.any(order => row.starts_with(order)) {
      self = Clippings {}
    } else if row.starts_with("In a wood") {
      end = rows.find_where(next => next.starts_with("(Press")) else panic("he prompts after it")
      self = Clippings { paragraphs: [rows[at..end].join(" ")] }
    } else if row.get(2) == '.' and row[..2].trim().to_int() is some(number) {
      count =
        rows[at + 1..].find_where(next => not next.starts_with("    ")) else (rows.size - at - 1)
      line = rows[at..=at + count].map(piece => "{piece[4..]}").join(" ")
      self = Clippings { paragraphs: @paragraphs[..number] + [line] }
    } else if row.starts_with("And so ") or row == "And there the matter rested." {
      count = rows[at..].find("") else panic("an empty line follows the ending")
      @ending = rows[at..at + count].join(" ")
    } else if row.starts_with("MORAL: ") {
      @moral = copy rows[at..]
    }
  }
}

fn Clippings.pasted(self) -> List<Text> {
  if @paragraphs.is_empty() { return ["I haven't begun a story yet."] }
  ending = @ending else return [unfinished]
  first_sentence = @paragraphs[0].cut('.').0
  animals = first_sentence.words().list()[1..].filter(word => word[0] is 'A'..='Z')
  title = animals.map(animal => "THE {animal.upper_ascii()}")
  var page = Page()
  page.say("{title[..title.size - 1].join(" ")} AND {title[title.size - 1]}")
  for paragraph in @paragraphs + [ending] {
    page.gap()
    page.say(paragraph)
  }

  if @moral.is_empty() { page.lines } else { page.lines + [""] + @moral }
}

test "the copy is the story that I heard, with my changes and none of the lines they replaced" (
  interruptions: Interruptions,
  has_star: Bool,
) {
  var session = Session(60), clippings = Clippings {}
  for line in ["those who ask for help find help", "cast fox crow lion mouse"] {
    _ = session.reply(line)
  }

  if has_star { _ = session.reply("star mouse") }
  clippings.clip(session.reply("rest").lines)
  expect clippings.ending is not none

  // Each change is tried with the first letter too, since most letters aren't on offer.
  var lines = List<Text>()
  for interruption in interruptions {
    lines += interruption.lines()
    if interruption is :insist(_, _) { lines += ["a", "rest"] }
  }

  for line in lines + ["rest"] {
    clippings.clip(session.reply(line).lines)
    expect session.reply("copy").lines == clippings.pasted()
  }
}
