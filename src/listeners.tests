// What generated listeners say, for the tests of the conversation.
import ./animals { Species }
import ./commands { letter }

pub type Interruption =
  | enter
  | rest
  | another
  | why_moral
  | why(LineNumber)
  | insist(LineNumber, pick: LineNumber)
  | anything(Text)

pub type LineNumber = Int where 0 <= it <= 8
pub type Interruptions = List<Interruption> where it.size <= 12

pub fn Interruption.lines(self) -> List<Text> {
  match self {
    :enter => [""]
    :rest => ["rest"]
    :another => ["another"]
    :why_moral => ["why moral"]
    :why(number) => ["why {number}"]
    :insist(number, pick) => ["insist {number}", letter(pick)]
    :anything(text) => [text]
  }
}

pub type Word = number(LineNumber) | animal(Species) | sheep | lion | line | the | other(Filler)
pub type Filler = that | keep | his | word | refuse | servant | protection | horse
pub type Words = List<Word> where it.size <= 4
pub type LinesTold = Int where 0 <= it <= 5

pub fn Word.text(self) -> Text {
  match self {
    :number(number) => "{number}"
    :animal(species) => species.name
    :sheep => "sheep"
    :lion => "lion"
    :line => "line"
    :the => "the"
    :other(filler) => filler.name
  }
}

// The told line of the protector's story that these words point to, by the forms in README.md.
pub fn line_pointed_to(words: [Word], told: LinesTold) -> Int? {
  choosers = ["sheep", "lion", "lion", "sheep", "lion"]
  at = match words {
    [] => told - 1
    [:number(number)] | [:line, :number(number)] => number - 1
    [word] | [:the, word] => try choosers[..told].find_last_where(name => name == word.text())
    else => return none
  }

  if 0 <= at < told { at + 1 } else { none }
}
