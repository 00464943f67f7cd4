// Makes sense of a typed line. Case and punctuation don't matter.
import ./animals { Species }
import ./conduct { Conduct }
import ./morals { Moral }
import ./outcomes { Outcome }

pub type Command =
  | help
  | list_animals
  | list_morals
  | find_casts
  | choose_cast(List<Species>)
  | choose_moral(Moral)
  | choose_star(Species?)
  | tell
  | another
  | go_on
  | finish
  | why(Reference)
  | why_did(Species, deed: List<Text>)
  | why_vaguely(Species?)  // In words that point to no one choice, with the first animal named.
  | why_moral
  | insist(Reference)
  | insist_vaguely(Species?)
  | pick(Size)  // One of the choices or casts that he last offered, by its position.
  | print_copy
  | quit

// How a listener points to a moment in the story. With nothing, it's the latest choice.
pub type Reference = line(Int) | latest(Species?)

// What a listener can say of a choice. `question` follows "which of her choices".
pub table Verb | question: Str {
  why          | "do you mean"
  insist       | "should change"
}

pub type Confusion =
  | unknown_command
  | unknown_animal(Text)
  | too_few_animals
  | unknown_star
  | unknown_conduct
  | unknown_outcome(Conduct)
  | no_line_or_animal(Verb)
  | no_such_line
  | no_choice_yet(Species?)
  | no_story
  | unfinished_story
  | no_moral
  | not_a_choice
  | not_on_offer

const escape: u8 = 0x1b

pub fn parse(line: Str) -> Command {
  // A line that begins with insist or no is never taken for another command, and it points to a
  // choice only in one of the plain forms.
  claim if succeeds {
    (words_of(line) is ["insist" | "no", ..]) == (result is :insist(_) | :insist_vaguely(_))
  }

  claim if succeeds and result is :insist(reference) { spells(words_of(line)[1..], reference) }

  // A question points to a choice only by a number, or in one of the same plain forms.
  claim if succeeds and result is :why(reference) {
    reference is :line(_) or spells(words_of(line)[1..], reference)
  }

  // An arrow key comes as an escape and a letter, which mustn't pass for one that was typed.
  if line.has(escape) { fail Confusion.unknown_command }

  words = words_of(line)
  verb = words.first() else return :go_on
  rest = words[1..]
  match verb {
    "cast" => return :choose_cast(parse_cast(rest))
    "moral" => return :choose_moral(parse_moral(rest))
    "those" => return :choose_moral(parse_moral(words))
    "star" => return :choose_star(parse_star(rest))
    "why" => return parse_question(rest)
    "insist" | "no" => return parse_insistence(rest)
    else => {}
  }

  if rest.is_empty() and verb.bytes is ['a'..='z'] { return :pick(Int(verb[0] - 'a')) }
  match words.join(" ") {
    "help" => :help
    "animals" => :list_animals
    "morals" => :list_morals
    "casts" => :find_casts
    "tell" | "tell it" | "begin" => :tell
    "copy" => :print_copy
    "another" => :another
    "next" | "go on" => :go_on
    "rest" | "finish" => :finish
    "quit" | "exit" | "bye" => :quit
    else => fail Confusion.unknown_command
  }
}

// Splits a line into lower-case words and numbers, so that "Moral 3a!" has three.
fn words_of(line: Str) -> List<Text> {
  var spaced = "", was_digit = false
  for char in line.chars {
    is_punctuation = char is '‘' | '’' | '“' | '”' | '…' | '–' | '—'
    is_kept = char is 'a'..='z' | 'A'..='Z' | '0'..='9'
      or (Int(char) > 127 and not char.is_unsafe_to_print() and not is_punctuation)
    if not is_kept or char.is_digit() != was_digit { spaced.push(' ') }
    if is_kept { spaced.push_char(char.lower_ascii()) }
    was_digit = char.is_digit()
  }

  spaced.words().list().map(word => "{word}")
}

fn parse_cast(words: [Text]) -> List<Species> {
  var cast = List<Species>()
  for word in words {
    if word is "the" | "a" | "an" | "and" { continue }
    cast.push_unique(Species.from_name(word) else fail Confusion.unknown_animal(word))
  }

  if cast.size < 2 { fail Confusion.too_few_animals }
  cast
}

fn parse_star(words: [Text]) -> Species? {
  match words {
    ["anyone"] => none
    [name] | ["the", name] if Species.from_name(name) is some(star) => star
    else => fail Confusion.unknown_star
  }
}

// Whether these words, after the verb, are one of the plain ways to write this reference.
spec fn spells(words: [Text], reference: Reference) -> Bool {
  match reference {
    :line(number) => words is [digits] | ["line", digits] and digits.to_int() == number
    :latest(some(species)) => words is [name] | ["the", name] and Species.from_name(name) == species
    :latest(none) => words.is_empty()
  }
}

// Reads the forms that leave him nothing to guess.
fn parse_reference(words: [Text]) -> Reference? {
  match words {
    [word] | ["line", word] if is_number(word) => parse_line(word)
    [name] | ["the", name] => :latest(try Species.from_name(name))
    [] => :latest(none)
    else => none
  }
}

fn parse_line(digits: Str) -> Reference { :line(digits.to_int() else fail Confusion.no_such_line) }

fn parse_insistence(words: [Text]) -> Command {
  :insist(parse_reference(words) else return :insist_vaguely(first_animal(words)))
}

// A question may also have a line's number among other words, or name a deed.
fn parse_question(words: [Text]) -> Command {
  if words.has("moral") { return :why_moral }
  if words.first_where(word => is_number(word)) is some(digits) { return :why(parse_line(digits)) }
  if parse_reference(words) is some(reference) { return :why(reference) }

  bare = without_the(words)
  if bare is ["did", name, ..] and Species.from_name(name) is some(species) {
    return :why_did(species, deed: copy bare[2..])
  }

  :why_vaguely(first_animal(words))
}

// Whether a question's words are just this deed. An apostrophe may be typed or left out.
pub fn names_deed(words: [Text], deed: Str) -> Bool {
  words == without_the(words_of(deed)) or words == without_the(words_of(deed.replace("'", "")))
}

fn without_the(words: [Text]) -> List<Text> { words.filter(word => word != "the") }

fn is_number(word: Str) -> Bool { word.bytes.all(byte => byte.is_digit()) }

fn first_animal(words: [Text]) -> Species? {
  words.filter_map(word => Species.from_name(word)).first()
}

// The letter that stands for an item in a list.
pub fn letter(index: Size) -> Text {
  require index < 26

  "{Char(u8(index) + 'a')}"
}

// Other ways to say some of the conduct.
const conduct_synonyms: List<(Text, Conduct)> = [
  ("lie", :lie),
  ("cry wolf", :lie),
  ("play tricks", :lie),
  ("break a promise", :break_word),
  ("break their promises", :break_word),
  ("keep their promises", :keep_word),
  ("are greedy", :grasp),
  ("believe every rumour", :heed_rumor),
  ("take in a stranger", :take_in),
  ("look before they leap", :think_twice),
]

const max_conduct_words =
  Conduct.all.map(conduct => conduct.phrase.words().count()).max() else panic("there is conduct")

// Each half may be its number or letter in the list, or its phrase, or enough words from the start
// of the phrase to tell it from the others.
fn parse_moral(all_words: [Text]) -> Moral {
  words = if all_words is ["those", "who", ..] { all_words[2..] } else { all_words }
  var longest: Conduct? = none
  for split in 1..=min(words.size, max_conduct_words) {
    conduct = parse_conduct(words[..split].join(" ")) else continue
    if parse_outcome(words[split..].join(" ")) is some(outcome) {
      return Moral { conduct, outcome }
    }

    longest = conduct
  }

  fail Confusion.unknown_outcome(longest else fail Confusion.unknown_conduct)
}

fn parse_conduct(text: Str) -> Conduct? {
  if text.to_int() is some(number) { return Conduct.all.get(number - 1) }
  if conduct_synonyms.first_where(((phrase, _)) => phrase == text) is some((_, conduct)) {
    return conduct
  }

  [conduct] = Conduct.all.filter(each => begins(each.phrase, text)) else return none
  conduct
}

fn parse_outcome(text: Str) -> Outcome? {
  [outcome] = Outcome.all.filter(each => letter(Int(each)) == text or begins(each.phrase, text))
    else return none
  outcome
}

fn begins(phrase: Str, words: Str) -> Bool { "{phrase} ".starts_with("{words} ") }
