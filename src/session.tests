import ./helpers { fable_of, run_together }
import ./morals { admit }
import ./plots { Mishap, Plot, Role }
import ./samples { assorted_tales, sheep_and_protector }
import ./tales { Tale }

// Enough for the common stories of a small cast.
const test_attempts = 1200

fn ordered(lines: [Str]) -> Session {
  var session = Session(test_attempts)
  for line in lines { _ = session.reply(line) }
  session
}

// He has told this many lines of the story in which the Lion enslaves the Sheep, at line 3 of 5.
fn telling_of_protector(told: Size) -> Session {
  telling_of(fable_of(Tale(sheep_and_protector()), :demand_protector, :lose_freedom), told)
}

fn telling_of(fable: Fable, told: Size) -> Session {
  var page = Page()
  var session = Session {
    attempts: 0,
    repertoire: Repertoire(fable.tale.plot.roles.map(role => role.species), 0),
    moral: fable.moral,
    recital: Recital.begin(fable, none, edit page),
  }

  for _ in 0..told { _ = session.reply("") }
  session
}

// The reply, with its lines run together.
fn Session.hear(edit self, line: Str) -> Text { run_together(@reply(line)) }

const flattery = "those who listen to flattery lose what they have"

test "he asks for whatever the order lacks" {
  var session = Session(test_attempts)
  expect session.hear("tell") == "Give me a moral. Type morals to see how."
  expect session.hear(flattery).ends_with("Pick a cast, as in: cast fox, crow")
  expect session.hear("") == "Pick a cast, as in: cast fox, crow"
  expect session.hear("cast fox, crow")
    == "The cast is the Fox and the Crow. Type tell when you're ready."
}

test "he tells a story a line at a time, and then its moral" {
  var session = ordered([flattery, "cast fox crow"])
  expect session.hear("tell").starts_with("In a wood at the edge of a farm there lived")
  expect session.hear("").starts_with("1. The Fox came upon the Crow")
  expect session.hear("") == "2. The Crow drew herself up and sang, and down fell the cheese."
  expect session.hear("rest").ends_with("MORAL: Those who listen to flattery lose what they have.")
  expect session.hear("").starts_with("That's the end.")
}

test "he says so if he finds no story, or no other" {
  var session = ordered(["moral 3 a", "cast mouse frog"])
  expect session.hear("tell").starts_with(
    "I can find no story with the Mouse and the Frog in which those who demand a protector lose their freedom because of it."
  )
  expect not session.hear("rest").contains("MORAL")

  session = ordered(["those who refuse to help are left without help", "cast fox crow"])
  var stories = List<Text>()
  while not session.hear("another").starts_with("I can find no other story") {
    stories.push(session.hear("rest"))
  }

  expect stories.size > 1 and Set.of(stories).size == stories.size
}

test "a new order ends the old story, and a mistyped one doesn't" {
  var session = ordered([flattery, "cast fox crow", "tell", ""])
  expect session.hear("cast fox dragon").contains("dragon")
  expect session.hear("").starts_with("2. ")
  _ = session.hear("those who flatter eat well")
  expect session.hear("rest").ends_with("MORAL: Those who flatter eat well.")
}

test "he names those who have no part" {
  var session = ordered(["those who help others win a friend", "cast mouse frog ant owl sheep"])
  expect session.hear("tell").starts_with("(This one has no part for the ")
}

test "a listener can ask about any choice that has been told" {
  var session = ordered([flattery, "cast fox crow"])
  expect session.hear("why") == "I haven't begun a story yet."
  _ = session.hear("tell")
  expect session.hear("why") == "Nobody has made a choice yet."
  _ = session.hear("")
  expect session.hear("why?").starts_with("On 1: The Fox chose to flatter the Crow because")
  expect session.hear("why crow") == "The Crow has made no choice in what I've told."
  expect session.hear(each("why 0", "why 2", "why 99999999999999999999"))
    .starts_with("I haven't told a line")

  _ = session.hear("rest")
  expect session.hear("why 2").starts_with("On 2: The Crow chose to sing")
  expect session.hear("why the fox").starts_with("On 3: ")
  expect session.hear("Why did the Fox flatter the Crow?").starts_with("On 1: ")
}

test "asked about the first of two calls for help, he explains that one" {
  tale = Tale(Plot {
    roles: [
      Role { species: :fox, nature: :vain },
      Role { species: :sheep, nature: :idle },
      Role { species: :wolf, nature: :sly, start: :hungry },
    ],
    mishap: Mishap { kind: :net, victim: 2 },
  })

  fable = fable_of(tale, :lie, :disbelieved)
  var session = telling_of(fable, tale.steps.size)
  expect session.hear("why did the wolf call to the fox for help?").starts_with("On 5: ")
  expect session.hear("why did wolf call to sheep for help").starts_with("On 7: ")
  expect session.reply("why did the wolf call for help?").lines == [
    "Which of the Wolf's choices do you mean? Type why and its line number.",
    "  1. flatter the Fox",
    "  3. snatch the dumpling",
    "  5. call to the Fox for help",
    "  7. call to the Sheep for help",
  ]
}

test "a question that names no line and none of his animals isn't taken for the latest choice" {
  line = each("why horse", "why line two", "why did the horse sing", "why the", "why did")
  var unbegun = Session(0), session = telling_of_protector(each(0, 5))
  expect unbegun.hear(line) == "I haven't begun a story yet."
  expect session.hear(line) == "Tell me which line or animal you mean, as in: why 2"
}

test "he carries on from a changed choice, and admits the new moral" {
  var session = ordered([flattery, "cast fox crow", "tell", "", ""])
  if each(false, true) { _ = session.hear("rest") }
  expect session.hear("insist the crow").contains(`2. "No, thank you," said the Crow.`)
  expect session.hear("why").contains("You insisted, so I let that want win.")
  expect session.hear("why 3").starts_with("I haven't told a line")

  ending = session.hear("rest")
  expect ending.contains(
    "this no longer shows that those who listen to flattery lose what they have"
  )
  expect ending.ends_with("MORAL: Those who think twice keep what they have.")
}

test "he asks which way, if there are several" {
  var session = ordered([flattery, "cast fox crow", "tell", ""])
  expect session.hear("a") == "I haven't offered a choice with that letter."
  expect session.hear("insist").contains("a. hold back rather than flatter the Crow b. ")
  expect session.hear("z") == "I haven't offered a choice with that letter."
  expect session.hear("a")
    .ends_with("1. The Fox had half a mind to flatter the Crow, but thought better of it.")
  expect session.hear("rest").ends_with("MORAL: Those who think twice go hungry.")
}

test "insisting in words lists the first-named animal's choices, and changes nothing" {
  var session = telling_of_protector(5)
  before = copy session
  line = each(
    "insist that the lion keep his word",
    "insist that the lion refuse the sheep",
    "No, the Lion should be kind at line 3!",
    "insist lion 99999999999999999999",
  )
  expect session.reply(line).lines == [
    "Which of the Lion's choices should change? Type insist and its line number.",
    "  2. drive the bully off",
    "  3. make the Sheep his servant",
    "  5. keep his servant",
  ]
  expect session == before
}

test "words that name no animal change nothing, not even what's on offer" {
  var session = ordered([flattery, "cast fox crow", "tell", "", "insist"])
  before = copy session
  line = each("insist horse", "no thanks", "insist 1 1", "insist line", "insist the", "no the 1")
  expect session.hear(line) == "Tell me which line or animal you mean, as in: insist 2"
  expect session == before
}

test "he lists only choices that he has told" {
  var session = ordered([flattery, "cast fox crow"])
  expect session.hear(each("insist that the crow sing", "no thanks"))
    == "I haven't begun a story yet."
  _ = session.hear("tell")
  _ = session.hear("")
  expect session.hear("insist that the crow sing")
    == "The Crow has made no choice in what I've told."
  expect session.hear("insist that the owl sing") == "The Owl has made no choice in what I've told."
  expect session.hear("insist that the fox go home").ends_with("line number. 1. flatter the Crow")
}

test "an offer lapses when the story goes on" {
  var session = ordered([flattery, "cast fox crow", "tell", "", "insist", ""])
  expect session.hear("a") == "I haven't offered a choice with that letter."
}

test "an ending that proves nothing gets no moral" {
  var session = ordered([flattery, "cast fox crow", "tell", "rest", "insist 3"])
  ending = session.hear("rest")
  expect ending.ends_with("proves no moral that I know.") and not ending.contains("MORAL")
}

test "he keeps the moral if the change makes no difference to it" {
  var session = ordered(["moral 3 a", "cast sheep wolf lion", "tell", "rest", "insist 4", "a"])
  expect session.hear("rest").ends_with(
    "it comes to the same thing. MORAL: Those who demand a protector lose their freedom."
  )
}

test "he shows what a moral rests on, once he has drawn it" {
  var session = ordered([flattery, "cast fox crow", "tell", ""])
  expect session.hear("why moral") == "I haven't drawn a moral from this story."
  _ = session.hear("rest")
  expect session.reply("Why that moral?").lines == [
    "Had the Crow not listened to flattery, at line 2 or after, it would have gone",
    "like this:",
    `  - "No, thank you," said the Crow. And she kept a firm hold on the cheese.`,
    "So she would not have been left the poorer by anyone.",
  ]
}

test "when he finds no story, he says what he could prove" {
  var session = ordered(["those who listen to flattery eat well", "cast fox crow"])
  expect session.hear("tell").contains("moral 7 c: lose what they have")
  _ = session.hear("moral 7 c")
  expect session.hear("rest").ends_with("MORAL: Those who listen to flattery lose what they have.")

  _ = session.hear("moral 3 a")
  expect session.hear("tell")
    .ends_with("I can prove nothing about that conduct. Type casts to find a better cast.")
}

type Interruption =
  | enter
  | rest
  | another
  | why_moral
  | why(LineNumber)
  | insist(LineNumber, pick: LineNumber)
  | anything(Text)

type LineNumber = Int where 0 <= it <= 8
type Interruptions = List<Interruption> where it.size <= 12

fn Interruption.lines(self) -> List<Text> {
  match self {
    :enter => [""]
    :rest => ["rest"]
    :another => ["another"]
    :why_moral => ["why moral"]
    :why(number) => ["why {number}"]
    :insist(number, pick) => ["insist {number}", letter(pick)]
    :anything(text) => [text]
  }
}

test "whatever the listeners say, he answers, and a story that he began can be finished" (
  interruptions: Interruptions,
) {
  var session = Session(60)
  for line in ["those who ask for help find help", "cast fox crow lion mouse", "rest"] {
    _ = session.reply(line)
  }

  expect session.recital is not none

  for interruption in interruptions {
    for line in interruption.lines() { expect not session.reply(line).lines.is_empty() }
  }

  _ = session.reply("rest")
  expect session.recital?.is_over else true
}

type Word = number(LineNumber) | animal(Species) | sheep | lion | line | the | other(Filler)
type Filler = that | keep | his | word | refuse | servant | protection | horse
type Words = List<Word> where it.size <= 4
type LinesTold = Int where 0 <= it <= 5

fn Word.text(self) -> Text {
  match self {
    :number(number) => "{number}"
    :animal(species) => species.name
    :sheep => "sheep"
    :lion => "lion"
    :line => "line"
    :the => "the"
    :other(filler) => filler.name
  }
}

// The told line of the protector's story that these words point to, by the forms in README.md.
fn line_pointed_to(words: [Word], told: LinesTold) -> Int? {
  choosers = ["sheep", "lion", "lion", "sheep", "lion"]
  at = match words {
    [] => told - 1
    [:number(number)] | [:line, :number(number)] => number - 1
    [word] | [:the, word] => try choosers[..told].find_last_where(name => name == word.text())
    else => return none
  }

  if 0 <= at < told { at + 1 } else { none }
}

test "when I insist, either the choice that I pointed to changes, or nothing does" (
  words: Words,
  told: LinesTold,
) {
  var session = telling_of_protector(told)
  before = copy session
  var reply = session.hear("{each("insist", "no")} {words.map(word => word.text()).join(" ")}")
  line = line_pointed_to(words, told) else {
    expect session == before and not reply.contains("Very well")
    return
  }

  if reply.contains("Type a letter.") { reply = session.hear("a") }
  expect reply.starts_with("Very well. It went like this instead. {line}. ")
  expect session.hear("why {line}").contains("You insisted")
}

// Letters and spaces only, in lower case and without "the".
fn bare(text: Str) -> Text {
  var kept = ""
  for char in text.lower_ascii().chars {
    if char is 'a'..='z' | ' ' { kept.push_char(char) }
  }

  kept.words().filter(word => word != "the").join(" ")
}

// The animal and the deed that an answer to `why` is about.
fn choice_in(answer: Str) -> (Text, Text)? {
  (opening, rest) = answer.cut_text(" chose to ")
  (bare(try opening.cut(':').1), "{(try rest).cut_text(" because ").0}")
}

// His own words for a deed, other ways to write them, and words that are only like them.
fn wordings(deed: Str) -> List<Text> {
  ["{deed}?", bare(deed).upper_ascii(), deed.cut_last(' ').0, "not {deed}", "{deed} again", ""]
}

test "why explains the choice that I pointed to, or asks which I mean" {
  var has_met_a_repeat = false
  for tale in assorted_tales().first_items(30) {
    fable = admit(tale, Moral { conduct: :lie, outcome: :cheated }, 0, none) else continue

    // He hasn't told the last line, though I ask about its deed too.
    var session = telling_of(fable, tale.steps.size - 1)
    var answers = List<Text>(), whole = telling_of(fable, tale.steps.size)
    for line in 1..=tale.steps.size { answers.push(whole.hear("why {line}")) }
    told = answers[..answers.size - 1]
    before = copy session
    deeds = Set.of(answers.filter_map(answer => choice_in(answer)?.1)).keys()
    for role in tale.plot.roles {
      (name, title) = (role.species.name, role.species.title)
      own = told.filter(answer => choice_in(answer)?.0 == name)
      for words in deeds.flat_map(deed => wordings(deed)) {
        reply = session.hear("Why did the {title} {words}")
        meant =
          own.filter(answer => choice_in(answer) is some((_, deed)) and bare(deed) == bare(words))
        if meant.size > 1 { has_met_a_repeat = true }
        if meant.last() is some(latest) {
          expect reply == latest
        } else if own.is_empty() {
          expect reply == "The {title} has made no choice in what I've told."
        } else {
          expect reply.starts_with("Which of the {title}'s choices do you mean? ")
        }
      }
    }

    expect session == before
  }

  expect has_met_a_repeat
}

test "with no deed of his in my question, why guesses no more than insist does" (
  words: Words,
  told: LinesTold,
) {
  var session = telling_of_protector(told)
  question = words.map(word => word.text()).join(" ")
  reply = session.hear("why {question}")
  number = words.first_where(word => word is :number(_))
  if line_pointed_to(if number is some(word) { [word] } else { words }, told) is some(line) {
    expect reply.starts_with("On {line}: ")
  } else if number is not none {
    expect reply == "I haven't told a line with that number."
  } else {
    expect reply
      == session.hear("insist {question}")
        .replace("should change", "do you mean")
        .replace("insist", "why")
  }
}

test "a star lasts through new morals and casts, and he won't begin without it" {
  var session = Session(test_attempts)
  expect session.hear("star hare")
    == "The star is the Hare. Give me a moral. Type morals to see how."
  expect session.hear("cast fox crow").ends_with("Give me a moral. Type morals to see how.")
  missing = "The Hare isn't in the cast. Type casts to find a better cast."
  expect session.hear(flattery).ends_with(missing)
  for line in ["tell", "another", "", "rest"] { expect session.hear(line) == missing }
  expect session.hear("star anyone") == "Any animal may be the star. Type tell when you're ready."
  expect session.hear("tell").starts_with("In a wood")
}

test "naming or clearing a star ends the story, and a mistyped one changes nothing" {
  var session = telling_of_protector(2)
  before = copy session
  expect session.hear("star horse") == "Name one of my animals, as in: star hare"
  expect session == before
  _ = session.hear(each("star sheep", "star anyone"))
  expect session.hear("why") == "I haven't begun a story yet."
}

// Each story that he has yet to begin, told to the end and followed by its replay.
fn Session.hear_other_stories(edit self) -> List<Text> {
  var stories = List<Text>()
  loop {
    opening = @hear("another")
    if opening.starts_with("I can find no ") { return stories }
    stories.push("{opening} {@hear("rest")} {@hear("why moral")}")
  }
}

test "a star's stories are the usual ones in the usual order, less those about another animal" {
  var session = ordered(["those who help others win a friend", "cast lion mouse"])
  usual = session.hear_other_stories()
  for star in ["Lion", "Mouse"] {
    _ = session.hear("star {star}")
    stories = session.hear_other_stories()
    expect 0 < stories.size < usual.size
    expect stories == usual.filter(story => story.contains("Had the {star} not helped"))
    expect session.hear("another")
      == "I can find no other story with the Lion and the Mouse in which those who help others win a friend because of it, with the {star} as the star."
  }
}

test "with a star, he lists just the outcomes that he would tell a story for" {
  var session = ordered(["cast fox crow", each("star fox", "star crow")])
  conduct = each(5, 7)
  _ = session.hear("moral {conduct} f")
  listing = session.hear("tell")
  expect listing.starts_with("I can find no story")
  for outcome in 0..18 {
    order = "moral {conduct} {letter(outcome)}"
    _ = session.hear(order)
    expect listing.contains("{order}: ") == session.hear("tell").starts_with("In a wood")
  }
}

test "he says so if he can prove nothing about that conduct in the star" {
  var session = ordered([flattery, "cast fox crow", "star fox"])
  expect session.hear("tell").contains(
    "because of it, with the Fox as the star. With these animals I can prove nothing about that conduct in the Fox. "
  )
}

test "help lists star and casts, and casts needs a moral" {
  var session = Session(0)
  help = session.reply("help").lines
  expect help.any(line => line.starts_with("  star "))
    and help.any(line => line.starts_with("  casts "))
  expect session.hear("casts") == "Give me a moral. Type morals to see how."
}

const not_offered = "I haven't offered a choice with that letter."

// He has told two lines of the Fox and the Crow, heard these lines and then offered casts.
fn offering_casts(lines: [Str]) -> Session {
  var session = ordered([flattery, "star crow", "cast fox crow", "tell", "", ""])
  for line in lines { _ = session.reply(line) }
  session.attempts = 200
  expect session.hear("casts").starts_with(
    "Any of these casts would do. Type a letter. a. the Crow and the Fox b. the Cat and the Crow"
  )
  session
}

test "picking a cast does just what typing it would" {
  var picked = offering_casts([])
  var typed = copy picked
  expect picked.hear("b") == typed.hear("cast cat, crow")
  expect picked == typed
}

test "casts lapse with a new order, or when a story begins, goes on or is changed" {
  offering = offering_casts([])
  for line in [
    flattery,
    "cast fox crow",
    "star crow",
    "star anyone",
    "a",
    "tell",
    "",
    "rest",
    "insist 2",
  ] {
    var session = copy offering
    _ = session.hear(line)
    expect session.hear("a") == not_offered
  }
}

test "casts stay on offer through anything else" {
  var session = offering_casts(["rest"])
  session.stories_begun = 1000  // There's no other.
  before = copy session
  for line in [
    "",
    "rest",
    "another",
    "why",
    "why moral",
    "help",
    "z",
    "sing",
    "star horse",
    "cast fox",
    "moral 99",
    "insist 9",
    "insist that the crow sing",
  ] {
    _ = session.hear(line)
    expect session == before
  }

  expect session.hear("b").starts_with("The cast is the Cat and the Crow.")
}

const not_followed = "I didn't follow that. Type help to see what you can say."

test "the up arrow doesn't pick cast a, and throw our story away" {
  var session = offering_casts(["insist 2", "rest"])
  before = copy session
  expect session.hear("\u{1b}[A") == not_followed
  expect session == before
}

test "an arrow or any other escaped key, anywhere in any command, changes nothing" {
  before = offering_casts(["insist 1"])
  var session = copy before
  for line in ["", "a", "rest", "insist 2", "no", "cast fox owl", "star fox", "why moral", "quit"] {
    for key in ["", "[A", "[B", "[C", "[D", "OA", "[1;5A", "[3~", "a"] {
      for at in 0..=line.size {
        expect session.hear("{line[..at]}\u{1b}{key}{line[at..]}") == not_followed
        expect session == before
      }
    }
  }
}

test "a letter answers only the latest offer" {
  var session = offering_casts(["insist 1"])
  var other = copy session
  expect session.hear("a").starts_with("The cast is the Crow and the Fox.")

  expect other.offer is some(:casts(casts)) and casts.size > 2
  expect other.hear("insist 1").starts_with("What should the Fox do")
  expect other.hear("c") == not_offered
  expect other.hear("a").starts_with("Very well.")
  expect other.hear("a") == not_offered
}

test "finding no cast leaves the story, and the choices that he offered" {
  var session = telling_of_protector(5)
  expect session.hear("insist 1").contains("Type a letter.")
  before = copy session
  expect session.hear("casts") == "I can find no cast for that moral."
  expect session == before
}

test "every cast that he offers has a story for my moral and my star" {
  moral = each("Those who help others win a friend.", "Those who refuse to help make an enemy.")
  star = each("anyone", "Mouse", "Lion")
  var offering = Session(60)
  for line in [moral, "star {star}", "casts"] { _ = offering.reply(line) }
  for position in 0..5 {
    var session = copy offering
    expect session.hear(letter(position)).ends_with("Type tell when you're ready.")
    expect session.hear("tell").starts_with("In a wood")
    expect session.hear("rest").ends_with("MORAL: {moral}")
    expect star == "anyone" or session.hear("why moral").starts_with("Had the {star} not")
  }
}

const unfinished = "Let me finish the story first. Type rest."

test "he gives a copy only once he has told the ending, or told it again" {
  var session = ordered([flattery, "cast fox crow"])
  expect session.hear("copy") == "I haven't begun a story yet."
  for line in ["tell", "", "", ""] {
    _ = session.hear(line)
    expect session.hear("copy") == unfinished
  }

  _ = session.hear("")
  expect session.hear("copy").contains("The Fox snapped it up.")
  _ = session.hear(each("insist 3", "tell"))
  expect session.hear("copy") == unfinished
  _ = session.hear("rest")
  expect session.hear("copy").starts_with("THE ")
}

test "a copy has the changed line and the new moral, and none of the conversation" {
  var session = ordered([flattery, "cast fox crow", "rest", "why 2", "insist 2", "rest"])
  expect session.reply("copy").lines == [
    "THE CROW AND THE FOX",
    "",
    "In a wood at the edge of a farm there lived a vain Crow and a sly Fox. The Fox",
    "had eaten nothing for days.",
    "",
    `The Fox came upon the Crow, who had a cheese in her mouth. "How splendid you`,
    `look!" he said. "If your voice is half as fine, you have no equal in the wood.`,
    `Won't you sing?"`,
    "",
    `"No, thank you," said the Crow. And she kept a firm hold on the cheese.`,
    "",
    "And so the Fox was left with nothing to eat.",
    "",
    "MORAL: Those who think twice keep what they have.",
  ]
}

test "a copy with no moral stops at the ending" {
  var session = ordered([flattery, "cast fox crow", "rest", "insist 3", "rest"])
  expect session.reply("copy").lines.last() == "And so the Fox was left with nothing to eat."
}

test "a copy still says so if its moral is about another animal than the star" {
  var session = ordered([flattery, "cast fox crow", "star crow", "rest"])
  expect session.hear("copy").ends_with("MORAL: Those who listen to flattery lose what they have.")
  for line in ["insist 1", "a", "rest"] { _ = session.hear(line) }
  expect session.reply("copy").lines.last_items(2)
    == ["MORAL: Those who think twice go hungry.", "That's about the Fox, and not the Crow."]
}

test "a copy leaves the story and any offer as they were, even if he won't give it" {
  var session = offering_casts([each("why", "rest")])
  if each(false, true) { expect session.hear("insist 1").contains("Type a letter.") }
  before = copy session
  _ = session.hear("copy")
  expect session == before
}

// What a teacher would cut and paste, going only by what he has printed.
type Clippings {
  paragraphs: List<Text> = [],  // The opening, and then each line at its number.
  ending: Text? = none,
  moral: List<Text> = [],  // Its rows, as they were laid out.
}

const new_orders: List<Text> = [
  "The moral is to be", "The cast is", "The star is", "Any animal may",
]

fn Clippings.clip(edit self, rows: [Text]) {
  if rows[0].starts_with("THE ") { return }  // A copy isn't part of the telling.
  for at, row in rows {
    if new_orders.any(order => row.starts_with(order)) {
      self = Clippings {}
    } else if row.starts_with("In a wood") {
      end = rows.find_where(next => next.starts_with("(Press")) else panic("he prompts after it")
      self = Clippings { paragraphs: [rows[at..end].join(" ")] }
    } else if row.get(2) == '.' and row[..2].trim().to_int() is some(number) {
      count =
        rows[at + 1..].find_where(next => not next.starts_with("    ")) else (rows.size - at - 1)
      line = rows[at..=at + count].map(piece => "{piece[4..]}").join(" ")
      self = Clippings { paragraphs: @paragraphs[..number] + [line] }
    } else if row.starts_with("And so ") or row == "And there the matter rested." {
      count = rows[at..].find("") else panic("an empty line follows the ending")
      @ending = rows[at..at + count].join(" ")
    } else if row.starts_with("MORAL: ") {
      @moral = copy rows[at..]
    }
  }
}

fn Clippings.pasted(self) -> List<Text> {
  if @paragraphs.is_empty() { return ["I haven't begun a story yet."] }
  ending = @ending else return [unfinished]
  first_sentence = @paragraphs[0].cut('.').0
  animals = first_sentence.words().list()[1..].filter(word => word[0] is 'A'..='Z')
  title = animals.map(animal => "THE {animal.upper_ascii()}")
  var page = Page()
  page.say("{title[..title.size - 1].join(" ")} AND {title[title.size - 1]}")
  for paragraph in @paragraphs + [ending] {
    page.gap()
    page.say(paragraph)
  }

  if @moral.is_empty() { page.lines } else { page.lines + [""] + @moral }
}

test "the copy is the story that I heard, with my changes and none of the lines they replaced" (
  interruptions: Interruptions,
  has_star: Bool,
) {
  var session = Session(60), clippings = Clippings {}
  for line in ["those who ask for help find help", "cast fox crow lion mouse"] {
    _ = session.reply(line)
  }

  if has_star { _ = session.reply("star mouse") }
  clippings.clip(session.reply("rest").lines)
  expect clippings.ending is not none

  // Each change is tried with the first letter too, since most letters aren't on offer.
  var lines = List<Text>()
  for interruption in interruptions {
    lines += interruption.lines()
    if interruption is :insist(_, _) { lines += ["a", "rest"] }
  }

  for line in lines + ["rest"] {
    clippings.clip(session.reply(line).lines)
    expect session.reply("copy").lines == clippings.pasted()
  }
}
