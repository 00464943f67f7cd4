// The conversation: what has been ordered, and how the fabulist answers each line.
import ./animals { Species }
import ./casting { Cast }
import ./commands { Command, Confusion, Reference, letter }
import ./conduct { Conduct }
import ./fabulist { Repertoire }
import ./layout { Page }
import ./menus
import ./morals { Fable, Moral }
import ./recital { Recital }
import ./wording { name_of, series }

const recast_advice = "Type casts to find a better cast."

// What a letter picks from. An offer stands until a later one replaces it, or `move_on` ends it.
type Offer =
  | casts(List<Cast>)
  | changes(at: Size)  // The other ways that the choice at this step could go.

pub type Session {
  attempts: Size,  // How many plots he tries for a cast.
  repertoire: Repertoire? = none,
  moral: Moral? = none,
  star: Species? = none,    // Whom the moral has to be about.
  stories_begun: Size = 0,  // For this moral, cast and star.
  recital: Recital? = none,
  offer: Offer? = none,
  pub readonly is_over: Bool = false,
}
  // The story that's being told is never left over from an earlier moral, cast or star.
  claim if @recital is some(recital) { is_for_order(recital, @moral, @repertoire, @star) }
  // Each cast on offer has a story for the present moral and star.
  claim if @offer is some(:casts(casts)) {
    every cast in casts {
      @moral is some(moral) and Repertoire(cast, @attempts).has_story(moral, @star)
    }
  }
  // Changes are on offer only for a choice that he has told, in the story as it now stands.
  claim if @offer is some(:changes(at)) {
    @recital is some(recital) and recital.is_told_choice(at, none)
  }

pub fn Session.new(attempts: Size) -> Session { Session { attempts } }

// Every new order, and every story that begins, goes on or is changed, comes through here. That's
// just when an offer lapses.
fn Session.move_on(edit self, take recital: Recital?) {
  proved require if recital is some(story) { is_for_order(story, @moral, @repertoire, @star) }

  @recital = recital
  @offer = none
}

pub fn Session.reply(edit self, line: Str) -> Page {
  // Whatever is typed, he answers: the search, the polishing and the telling all come to an end.
  claim terminates

  // Insisting changes the choice that was pointed to, or nothing. A line that he doesn't follow
  // changes nothing.
  claim if commands.parse(line) returns command {
    @answers(old self, command)
  } else {
    self == old self
  }

  // Nor does a line with an arrow key in it, or anything else that a terminal sends with an escape.
  claim if line.has(0x1b) { self == old self }

  var page = Page()
  @obey(commands.parse(line), edit page) catch confusion { menus.confusion(edit page, confusion) }
  page
}

spec fn is_for_order(
  recital: Recital,
  moral: Moral?,
  repertoire: Repertoire?,
  star: Species?,
) -> Bool {
  (some(ordered), some(stories)) = (moral, repertoire) else return false
  recital.is_for(ordered, stories.cast, star)
}

spec fn Session.has_order_of(self, other: Session) -> Bool {
  @moral == other.moral and @repertoire == other.repertoire and @star == other.star
}

spec fn Session.recasts(self, before: Session, cast: Cast) -> Bool {
  @repertoire is some(repertoire)
    and repertoire.cast == cast
    and @moral == before.moral
    and @star == before.star
}

// Whether he has a story for the present order, and has begun none yet.
spec fn Session.has_first_story(self) -> Bool {
  @stories_begun == 0
    and @moral is some(moral)
    and @repertoire is some(repertoire)
    and repertoire.has_story(moral, @star)
}

// Whether he has changed the choice that was meant, or has only asked how to change that one. If
// no choice was meant, nothing has changed.
spec fn Session.heeds(self, before: Session, reference: Reference) -> Bool {
  was = before.recital else return self == before
  at = was.choice_meant(reference) else return self == before
  if @offer is some(:changes(asked)) {
    return asked == at and self == Session { ..before, offer: @offer }
  }

  @offer is none and @has_order_of(before) and @recital is some(now) and now.changes(was, at)
}

// Whether he has taken up what was on offer at this position. If nothing was, nothing has changed.
spec fn Session.grants(self, before: Session, position: Size) -> Bool {
  match (before.offer, before.recital) {
    (some(:casts(casts)), _) if casts.get(position) is some(cast) =>
      @recasts(before, cast) and @has_first_story()
    (some(:changes(at)), some(was)) if was.way_listed(at, position) is some(choice) => {
      now = @recital else return false
      now.grants(was, at, choice) and @has_order_of(before) and @offer is none
    }
    else => self == before
  }
}

// Whether a command has done just what was asked for, to the order and to an interrupted story.
spec fn Session.answers(self, before: Session, command: Command) -> Bool {
  match command {
    :find_casts =>
      self == before or (@offer is some(:casts(_)) and self == Session { ..before, offer: @offer })
    :insist(reference) => @heeds(before, reference)
    :pick(position) => @grants(before, position)
    :insist_vaguely(_)
      | :why(_)
      | :why_did(_, _)
      | :why_vaguely(_)
      | :why_moral
      | :print_copy
      | :help
      | :list_animals
      | :list_morals => self == before
    :choose_cast(cast) => @recasts(before, cast)
    :choose_moral(moral) =>
      @moral == moral and @repertoire == before.repertoire and @star == before.star
    :choose_star(star) => @star == star
      and @moral == before.moral
      and @repertoire == before.repertoire
      and @recital is none
    :tell if before.has_first_story() =>
      @has_order_of(before) and @recital is some(recital) and recital.is_as_ordered()
    :tell | :another | :go_on | :finish | :quit => @has_order_of(before)
  }
}

fn Session.obey(edit self, command: Command, edit page: Page) {
  claim @answers(old self, command)

  // No offer outlasts the order or the story that it was made for.
  claim if @offer is not none { @has_order_of(old self) and @recital == old @recital }

  match command {
    :help => menus.help(edit page)
    :list_animals => menus.animals(edit page)
    :list_morals => menus.morals(edit page)
    :find_casts => @offer_casts(edit page)
    :choose_cast(cast) => @choose_cast(cast, edit page)
    :choose_moral(moral) => @choose_moral(moral, edit page)
    :choose_star(star) => @choose_star(star, edit page)
    :tell => @begin(max(@stories_begun - 1, 0), edit page)
    :another => @begin(@stories_begun, edit page)
    :go_on => @go_on(edit page)
    :finish => @finish(edit page)
    :why(reference) => @story().explain(reference, edit page)
    :why_did(species, deed) => @story().explain_deed(species, deed, edit page)
    :why_vaguely(animal) => @story().ask_which(animal, :why, edit page)
    :why_moral => @story().justify(edit page)
    :print_copy => @story().print_copy(edit page)
    :insist(reference) => @insist(reference, edit page)
    :insist_vaguely(animal) => @story().ask_which(animal, :insist, edit page)
    :pick(position) => @pick(position, edit page)
    :quit => @quit(edit page)
  }
}

// The story that's being told, for a command that needs one.
fn Session.story(self) -> read Recital { @recital else fail Confusion.no_story }

fn names(animals: [Species]) -> Text { series(animals.map(species => name_of(species).name)) }

fn Session.offer_casts(edit self, edit page: Page) {
  moral = @moral else return page.say(@next_step())
  casts = casting.find(moral, @star, @repertoire?.cast else [], @attempts)
  if casts.is_empty() {
    return page.say("I can find no cast for that moral{@star_clause()}.")
  }

  page.say("Any of these casts would do. Type a letter.")
  for position, cast in casts { page.item("  {letter(position)}. ", names(cast)) }
  @offer = :casts(casts)
}

fn Session.insist(edit self, reference: Reference, edit page: Page) {
  claim @heeds(old self, reference)

  match @story().insist(reference, edit page) {
    :changed(story) => @move_on(story)
    :asked(at) => @offer = :changes(at)
  }
}

fn Session.pick(edit self, position: Size, edit page: Page) {
  claim @grants(old self, position)

  match @offer {
    some(:casts(casts)) =>
      @choose_cast(casts.get(position) else fail Confusion.not_on_offer, edit page)
    some(:changes(at)) => @move_on(@story().changed(at, position, edit page))
    none => fail Confusion.not_on_offer
  }
}

fn Session.choose_cast(edit self, cast: Cast, edit page: Page) {
  @drop_story()
  @repertoire = Repertoire(cast, @attempts)
  @acknowledge("The cast is {names(cast)}.", edit page)
}

fn Session.choose_moral(edit self, moral: Moral, edit page: Page) {
  @drop_story()
  @moral = moral
  @acknowledge("The moral is to be: {moral.sentence()}", edit page)
}

fn Session.choose_star(edit self, star: Species?, edit page: Page) {
  @drop_story()
  @star = star
  species = star else return @acknowledge("Any animal may be the star.", edit page)
  @acknowledge("The star is {name_of(species).name}.", edit page)
}

// A change to the order ends the story that was being told.
fn Session.drop_story(edit self) {
  @stories_begun = 0
  @move_on(none)
}

fn Session.acknowledge(self, order: Str, edit page: Page) {
  page.say(order)
  page.say(@next_step())
}

fn Session.next_step(self) -> Text {
  if @moral is none { return "Give me a moral. Type morals to see how." }
  if @repertoire is none { return "Pick a cast, as in: cast fox, crow" }
  if @missing_star() is some(star) { return "The {star.title} isn't in the cast. {recast_advice}" }
  "Type tell when you're ready."
}

// The star, if he has a cast that lacks it.
fn Session.missing_star(self) -> Species? {
  star = try @star
  if @repertoire is some(repertoire) and not repertoire.cast.has(star) { star } else { none }
}

// The end of a sentence about what he can't find.
fn Session.star_clause(self) -> Text {
  if @star is some(star) { ", with {name_of(star).name} as the star" } else { "" }
}

// Begins the story at this position among those that he finds.
fn Session.begin(edit self, position: Size, edit page: Page) {
  claim @has_order_of(old self)
  claim self == old self or (@recital is some(recital) and recital.is_as_ordered())
  claim if position == 0 and (old self).has_first_story() { self != old self }

  (some(repertoire), some(moral)) = (@repertoire, @moral) else {
    page.say(@next_step())
    return
  }

  if @missing_star() is not none { return page.say(@next_step()) }

  fables = repertoire.fables_about(moral, @star)
  fable = fables.get(position) else {
    which = if fables.is_empty() { "story" } else { "other story" }
    page.say("""
      I can find no {which} with {names(repertoire.cast)} in which those who {moral.conduct.phrase}
      {moral.outcome.phrase} because of it{@star_clause()}.
      """)
    if fables.is_empty() { suggest(repertoire, moral.conduct, @star, edit page) }
    return
  }

  mention_absent(repertoire.cast, fable, edit page)
  @move_on(Recital.begin(fable, @star, edit page))
  @stories_begun = position + 1
  page.say("(Press Enter to go on, or type rest. Interrupt with why or insist.)")
}

fn suggest(repertoire: Repertoire, conduct: Conduct, star: Species?, edit page: Page) {
  outcomes = repertoire.outcomes_of(conduct, star)
  if outcomes.is_empty() {
    in_star = if star is some(species) { " in {name_of(species).name}" } else { "" }
    page.say("With these animals I can prove nothing about that conduct{in_star}. {recast_advice}")
    return
  }

  page.say("{recast_advice} With this one, I could show that those who {conduct.phrase}...")
  for outcome in outcomes {
    page.item("  moral {Int(conduct) + 1} {letter(Int(outcome))}: ", outcome.phrase)
  }
}

fn mention_absent(cast: [Species], fable: Fable, edit page: Page) {
  absent = cast.filter(species => not fable.tale.plot.roles.any(role => role.species == species))
  if not absent.is_empty() { page.say("(This one has no part for {names(absent)}.)") }
}

fn Session.go_on(edit self, edit page: Page) {
  var story = @recital else return @begin(0, edit page)
  if story.is_over {
    return page.say("That's the end. Type another, or give me a new moral or cast.")
  }

  story.go_on(edit page)
  @move_on(story)
}

fn Session.finish(edit self, edit page: Page) {
  @go_on(edit page)
  var story = @recital else return
  if story.is_over { return }
  story.finish(edit page)
  @move_on(story)
}

fn Session.quit(edit self, edit page: Page) {
  page.say("Good night.")
  @is_over = true
}
