// One story as it's being told, a line at a time, with the listeners' interruptions.
import ./animals { Species }
import ./commands { Confusion, Reference, Verb, letter, names_deed }
import ./dealings { Act }
import ./deeds { deed }
import ./explaining
import ./layout { Page }
import ./minds { Choice }
import ./morals { Fable, Moral, admit }
import ./tales { Tale }
import ./telling
import ./wording { name_at, name_of }

pub type Recital {
  tale: Tale,
  ordered: Moral,
  star: Species?,
  fable: Fable?,  // The moral that this tale proves, if it proves any.
  told: Size = 0,
  pub readonly is_over: Bool = false,
}
  // A moral is never left over from the story as it was before a listener changed it.
  claim if @fable is some(fable) { fable.tale == @tale }
  claim @told <= @tale.steps.size
  // Once it's over, there's no line of the story as it now stands that he hasn't told.
  claim if @is_over { @told == @tale.steps.size }

// Whether this is a story that was begun for that moral and star, with animals from that cast.
pub spec fn Recital.is_for(self, moral: Moral, cast: [Species], star: Species?) -> Bool {
  @ordered == moral and @star == star and @tale.plot.is_cast_from(cast)
}

// Whether nothing has been told yet of a story that proves the ordered moral, of the star.
pub spec fn Recital.is_as_ordered(self) -> Bool {
  @told == 0
    and @fable is some(fable)
    and fable.moral == @ordered
    and (@star is none or @tale.plot.roles.get(fable.hero)?.species == @star)
}

pub fn Recital.begin(take fable: Fable, star: Species?, edit page: Page) -> Recital {
  page.say(telling.opening(fable.tale.plot))
  Recital { tale: fable.tale, ordered: fable.moral, star, fable }
}

// Whether the page ends by saying so, if the moral is about another animal than the star.
spec fn Recital.owns_up(self, page: Page) -> Bool {
  (some(fable), some(star)) = (@fable, @star) else return true
  @tale.plot.roles.get(fable.hero)?.species is some(hero)
    and (hero == star or page.lines.last() == disclaimer(hero, star))
}

// Tells the next line, or else the ending and its moral.
pub fn Recital.go_on(edit self, edit page: Page) {
  claim if old @told == @tale.steps.size { @owns_up(page) }

  // He tells the story's own lines, in order, and then its ending.
  claim @tale == old @tale and @fable == old @fable
  claim if @tale.steps.get(old @told) is some(step) {
    @told == old @told + 1
      and not @is_over
      and Page.item(text: telling.step_text(@tale.plot, step)) called
  } else {
    @is_over and Page.say(text: telling.ending(@tale)) called
  }

  if @tale.steps.get(@told) is some(step) {
    page.item("{"{@told + 1}".pad_start(2)}. ", telling.step_text(@tale.plot, step))
    @told += 1
    return
  }

  page.say(telling.ending(@tale))
  page.gap()
  @conclude(edit page)
  @is_over = true
}

pub fn Recital.finish(edit self, edit page: Page) {
  while not @is_over {
    decreases (Int(not @is_over), @tale.steps.size - @told)

    @go_on(edit page)
  }
}

fn Recital.conclude(self, edit page: Page) {
  fable = @fable else {
    page.say("I must admit that this ending proves no moral that I know.")
    return
  }

  if fable.moral != @ordered {
    page.say("""
      I must admit that this no longer shows that those who {@ordered.conduct.phrase}
      {@ordered.outcome.phrase}. It has a moral of its own.
      """)
  } else if @tale.steps.any(step => step.overruled is not none) {
    page.say("For all your changes, it comes to the same thing.")
  }

  @give_moral(fable, edit page)
}

fn Recital.give_moral(self, fable: Fable, edit page: Page) {
  claim if @fable == fable { @owns_up(page) }

  page.item("MORAL: ", fable.moral.sentence())
  if @star is some(star) and not fable.is_about(star) {
    page.line(disclaimer(fable.hero_species(), star))
  }
}

fn disclaimer(hero: Species, star: Species) -> Text {
  "That's about the {hero.title}, and not the {star.title}."
}

// The finished fable as it now stands, without the conversation.
pub fn Recital.print_copy(self, edit page: Page) {
  claim fails == not @is_over
  claim if succeeds { @owns_up(page) }

  if not @is_over { fail Confusion.unfinished_story }

  page.say(telling.title(@tale.plot))
  for paragraph in @paragraphs() {
    page.gap()
    page.say(paragraph)
  }

  if @fable is some(fable) {
    page.gap()
    @give_moral(fable, edit page)
  }
}

fn Recital.paragraphs(self) -> List<Text> {
  proved require @is_over

  // Between the opening and the ending are just the lines that stand told, each at its number.
  claim result.size == @told + 2
  claim result[0] == telling.opening(@tale.plot) and result[@told + 1] == telling.ending(@tale)
  claim every at in 0..@told {
    result[at + 1] == telling.step_text(@tale.plot, @tale.steps[at])
  }

  lines = @tale.steps.map(step => telling.step_text(@tale.plot, step))
  [telling.opening(@tale.plot)] + lines + [telling.ending(@tale)]
}

// Whether the step at `at` has been told, and is a choice of this animal's, or with none, anyone's.
pub spec fn Recital.is_told_choice(self, at: Int, species: Species?) -> Bool {
  0 <= at < @told
    and @tale.steps[at].act() is some(act)
    and (species is none or @tale.plot.roles.get(act.actor())?.species == species)
}

// Whether a listener who gives just a line, just an animal or nothing means the step at `at`.
spec fn Recital.is_meant(self, reference: Reference, at: Int) -> Bool {
  match reference {
    :line(number) => at == number - 1 and 0 <= at < @told
    :latest(species) => @is_told_choice(at, species)
      and every later in at + 1..@told { not @is_told_choice(later, species) }
  }
}

// Whether the lines before `at` stand as they were, and the same animal now does something else at
// `at`, which is the last line that he has told.
pub spec fn Recital.changes(self, before: Recital, at: Int) -> Bool {
  0 <= at < before.told
    and @told == at + 1
    and not @is_over
    and @ordered == before.ordered
    and @star == before.star
    and @tale.plot == before.tale.plot
    and @tale.begins_with(before.tale.steps[..at])
    and @tale.steps[at].act() is some(act)
    and before.tale.steps[at].act() is some(old_act)
    and act != old_act
    and act.actor() == old_act.actor()
}

// The told choice that a listener means, if there is one.
pub spec fn Recital.choice_meant(self, reference: Reference) -> Int? {
  range_list(0, @told).first_where(at => @is_meant(reference, at) and @is_told_choice(at, none))
}

// The way to change the step at `at` that he lists at this position, if there is one.
pub spec fn Recital.way_listed(self, at: Size, position: Size) -> Choice? {
  @tale.alternatives(at).get(position)
}

// Whether the story has been changed at `at`, to this very choice.
pub spec fn Recital.grants(self, before: Recital, at: Size, choice: Choice) -> Bool {
  @changes(before, at) and @tale.steps[at].event == :choice(choice)
}

// What comes of insisting: the changed story, or a lettered list of ways to change the step `at`.
pub type Response = changed(Recital) | asked(at: Size)

// Makes an animal choose differently, or asks how if there's more than one other way.
pub fn Recital.insist(self, reference: Reference, edit page: Page) -> Response {
  claim fails == (@choice_meant(reference) is none)
  claim if succeeds and @choice_meant(reference) is some(meant) {
    match result {
      :changed(story) => story.changes(self, meant)
      :asked(at) => at == meant
    }
  }

  at = @find(reference)
  act = @tale.steps[at].act() else fail Confusion.not_a_choice
  alternatives = @tale.alternatives(at)
  if alternatives.size == 1 { return :changed(@changed(at, 0, edit page)) }

  page.say(
    "What should {name_at(@tale.plot, act.actor()).name} do at line {at + 1} instead? Type a letter."
  )
  for position, choice in alternatives {
    page.item("  {letter(position)}. ", deed(@tale.plot, choice.act))
  }

  :asked(at)
}

// Lists an animal's told choices, so that the listener can point to one.
pub fn Recital.ask_which(self, animal: Species?, verb: Verb, edit page: Page) {
  species = animal else fail Confusion.no_line_or_animal(verb)
  choices = @told_choices(species)
  if choices.is_empty() { fail Confusion.no_choice_yet(species) }

  page.say("""
    Which of {name_of(species).name}'s choices {verb.question}? Type {verb.name} and its line number.
    """)
  for (at, act) in choices { page.item("  {at + 1}. ", deed(@tale.plot, act)) }
}

// The story with the step at `at` changed, in the way that's listed at this position, and told.
pub fn Recital.changed(self, at: Size, position: Size, edit page: Page) -> Recital {
  proved require @is_told_choice(at, none)

  claim fails == (@way_listed(at, position) is none)
  claim if succeeds and @way_listed(at, position) is some(choice) {
    result.grants(self, at, choice)
  }

  choice = @tale.alternatives(at).get(position) else fail Confusion.not_on_offer
  tale = @tale.insisting(at, choice)
  fable = admit(tale, @ordered, at, @star)
  var story = Recital { tale, ordered: @ordered, star: @star, fable, told: at }
  page.say("Very well. It went like this instead.")
  story.go_on(edit page)
  story
}

pub fn Recital.explain(self, reference: Reference, edit page: Page) {
  at = @find(reference)
  page.item("On {at + 1}: ", explaining.why_step(@tale.plot, @tale.steps[at]))
}

// Explains the latest told choice in which the animal did just this deed, or asks which is meant.
pub fn Recital.explain_deed(self, species: Species, words: [Text], edit page: Page) {
  (at, _) = @told_choices(species)
      .last_where(((_, act)) => names_deed(words, deed(@tale.plot, act)))
    else return @ask_which(species, :why, edit page)
  @explain(:line(at + 1), edit page)
}

pub fn Recital.justify(self, edit page: Page) {
  if @is_over and @fable is some(fable) { return explaining.why_moral(fable, edit page) }
  fail Confusion.no_moral
}

// The step that a listener means, among those that have been told.
fn Recital.find(self, reference: Reference) -> Size {
  claim if succeeds { result < @told and @is_meant(reference, result) }
  claim if fails {
    every at in 0..@told { not @is_meant(reference, at) }
  }

  match reference {
    :line(number) => if 1 <= number <= @told { number - 1 } else { fail Confusion.no_such_line }
    :latest(species) => @told_choices(species).last()?.0 else fail Confusion.no_choice_yet(species)
  }
}

// The choices that have been told, each with its step: one animal's, or with none, everyone's.
fn Recital.told_choices(self, species: Species?) -> List<(Size, Act)> {
  claim every choice in result { @is_told_choice(choice.0, species) }
  claim every at in 0..@told {
    if @is_told_choice(at, species) { result.last() is some(latest) and at <= latest.0 }
  }

  var choices = List<(Size, Act)>()
  for at in 0..@told {
    act = @tale.steps[at].act() else continue
    if species is none or @tale.plot.roles[act.actor()].species == species {
      choices.push((at, act))
    }
  }

  choices
}
