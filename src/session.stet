// The conversation: what has been ordered, and how the fabulist answers each line.
import ./animals { Species }
import ./casting { Cast }
import ./commands { Command, Confusion, letter }
import ./conduct { Conduct }
import ./fabulist { Repertoire }
import ./layout { Page }
import ./menus
import ./morals { Fable, Moral }
import ./recital { Recital }
import ./wording { name_of, series }

const recast_advice = "Type casts to find a better cast."

pub type Session {
  attempts: Size,  // How many plots he tries for a cast.
  repertoire: Repertoire? = none,
  moral: Moral? = none,
  star: Species? = none,    // Whom the moral has to be about.
  stories_begun: Size = 0,  // For this moral, cast and star.
  recital: Recital? = none,
  offered_casts: List<Cast> = [],  // While there are any, a letter picks one of these.
  pub readonly is_over: Bool = false,
}
  // The story that's being told is never left over from an earlier moral, cast or star.
  claim if @recital is some(recital) {
    @moral is some(moral)
      and @repertoire is some(repertoire)
      and recital.is_for(moral, repertoire.cast, @star)
  }
  // Each cast on offer has a story for the present moral and star.
  claim every cast in @offered_casts {
    @moral is some(moral) and Repertoire(cast, @attempts).has_story(moral, @star)
  }

pub fn Session.new(attempts: Size) -> Session { Session { attempts } }

pub fn Session.reply(edit self, line: Str) -> Page {
  // Whatever is typed, he answers: the search, the polishing and the telling all come to an end.
  claim terminates

  // Insisting changes the choice that was pointed to, or nothing. A line that he doesn't follow
  // changes nothing.
  claim if commands.parse(line) returns command {
    @answers(old self, command)
  } else {
    self == old self
  }

  // Nor does a line with an arrow key in it, or anything else that a terminal sends with an escape.
  claim if line.has(0x1b) { self == old self }

  var page = Page()
  @obey(commands.parse(line), edit page) catch confusion { menus.confusion(edit page, confusion) }
  page
}

spec fn Session.has_order_of(self, other: Session) -> Bool {
  @moral == other.moral and @repertoire == other.repertoire and @star == other.star
}

spec fn Session.recasts(self, before: Session, cast: Cast) -> Bool {
  @repertoire is some(repertoire)
    and repertoire.cast == cast
    and @moral == before.moral
    and @star == before.star
}

// Whether he has a story for the present order, and has begun none yet.
spec fn Session.has_first_story(self) -> Bool {
  @stories_begun == 0
    and @moral is some(moral)
    and @repertoire is some(repertoire)
    and repertoire.has_story(moral, @star)
}

// Whether a command has done just what was asked for, to the order and to an interrupted story.
spec fn Session.answers(self, before: Session, command: Command) -> Bool {
  match command {
    :find_casts => self == Session { ..before, offered_casts: @offered_casts }
    :pick(position) if not before.offered_casts.is_empty() => {
      cast = before.offered_casts.get(position) else return self == before
      @recasts(before, cast) and @has_first_story()
    }
    :insist(_) | :pick(_) if before.recital is none => self == before
    :insist(reference) => @recital is some(now)
      and before.recital is some(was)
      and now.heeds(was, reference)
      and @has_order_of(before)
    :pick(position) => @recital is some(now)
      and before.recital is some(was)
      and now.grants(was, position)
      and @has_order_of(before)
    :insist_vaguely(_)
      | :why(_)
      | :why_did(_, _)
      | :why_vaguely(_)
      | :why_moral
      | :print_copy
      | :help
      | :list_animals
      | :list_morals => self == before
    :choose_cast(cast) => @recasts(before, cast)
    :choose_moral(moral) =>
      @moral == moral and @repertoire == before.repertoire and @star == before.star
    :choose_star(star) => @star == star
      and @moral == before.moral
      and @repertoire == before.repertoire
      and @recital is none
    :tell if before.has_first_story() =>
      @has_order_of(before) and @recital is some(recital) and recital.is_as_ordered()
    :tell | :another | :go_on | :finish | :quit => @has_order_of(before)
  }
}

fn Session.obey(edit self, command: Command, edit page: Page) {
  claim @answers(old self, command)

  match command {
    :help => menus.help(edit page)
    :list_animals => menus.animals(edit page)
    :list_morals => menus.morals(edit page)
    :find_casts => @offer_casts(edit page)
    :choose_cast(cast) => @choose_cast(cast, edit page)
    :choose_moral(moral) => {
      @drop_story()
      @moral = moral
      @acknowledge("The moral is to be: {moral.sentence()}", edit page)
    }
    :choose_star(star) => {
      @drop_story()
      @star = star
      @acknowledge(
        match star {
          some(species) => "The star is {name_of(species).name}."
          none => "Any animal may be the star."
        },
        edit page,
      )
    }
    :tell => @begin(max(@stories_begun - 1, 0), edit page)
    :another => @begin(@stories_begun, edit page)
    :go_on => @go_on(edit page)
    :finish => {
      @go_on(edit page)
      while edit @recital is some(recital) and not recital.is_over { recital.go_on(edit page) }
    }
    :why(reference) => (@recital else fail Confusion.no_story).explain(reference, edit page)
    :why_did(species, deed) =>
      (@recital else fail Confusion.no_story).explain_deed(species, deed, edit page)
    :why_vaguely(animal) =>
      (@recital else fail Confusion.no_story).ask_which(animal, :why, edit page)
    :why_moral => (@recital else fail Confusion.no_story).justify(edit page)
    :print_copy => (@recital else fail Confusion.no_story).print_copy(edit page)
    :insist(reference) => {
      edit recital = @recital else fail Confusion.no_story
      recital.insist(reference, edit page)
      @offered_casts = []
    }
    :insist_vaguely(animal) =>
      (@recital else fail Confusion.no_story).ask_which(animal, :insist, edit page)
    :pick(position) if not @offered_casts.is_empty() =>
      @choose_cast(@offered_casts.get(position) else fail Confusion.not_on_offer, edit page)
    :pick(position) => {
      edit recital = @recital else fail Confusion.not_on_offer
      recital.pick(position, edit page)
    }
    :quit => {
      page.say("Good night.")
      @is_over = true
    }
  }
}

fn names(animals: [Species]) -> Text { series(animals.map(species => name_of(species).name)) }

fn Session.choose_cast(edit self, cast: Cast, edit page: Page) {
  @drop_story()
  @repertoire = Repertoire(cast, @attempts)
  @acknowledge("The cast is {names(cast)}.", edit page)
}

fn Session.offer_casts(edit self, edit page: Page) {
  moral = @moral else return page.say(@next_step())
  @offered_casts = casting.find(moral, @star, @repertoire?.cast else [], @attempts)
  if @offered_casts.is_empty() {
    return page.say("I can find no cast for that moral{@star_clause()}.")
  }

  page.say("Any of these casts would do. Type a letter.")
  for position, cast in @offered_casts { page.item("  {letter(position)}. ", names(cast)) }
}

// A change to the order ends the story that was being told, and any offer of casts.
fn Session.drop_story(edit self) {
  @stories_begun = 0
  @recital = none
  @offered_casts = []
}

fn Session.acknowledge(self, order: Str, edit page: Page) {
  page.say(order)
  page.say(@next_step())
}

fn Session.next_step(self) -> Text {
  if @moral is none { return "Give me a moral. Type morals to see how." }
  if @repertoire is none { return "Pick a cast, as in: cast fox, crow" }
  if @missing_star() is some(star) { return "The {star.title} isn't in the cast. {recast_advice}" }
  "Type tell when you're ready."
}

// The star, if he has a cast that lacks it.
fn Session.missing_star(self) -> Species? {
  star = try @star
  if @repertoire is some(repertoire) and not repertoire.cast.has(star) { star } else { none }
}

// The end of a sentence about what he can't find.
fn Session.star_clause(self) -> Text {
  if @star is some(star) { ", with {name_of(star).name} as the star" } else { "" }
}

// Begins the story at this position among those that he finds.
fn Session.begin(edit self, position: Size, edit page: Page) {
  claim @has_order_of(old self)
  claim self == old self or (@recital is some(recital) and recital.is_as_ordered())
  claim if position == 0 and (old self).has_first_story() { self != old self }

  (some(repertoire), some(moral)) = (@repertoire, @moral) else {
    page.say(@next_step())
    return
  }

  if @missing_star() is not none { return page.say(@next_step()) }

  fables = repertoire.fables_about(moral, @star)
  fable = fables.get(position) else {
    which = if fables.is_empty() { "story" } else { "other story" }
    page.say("""
      I can find no {which} with {names(repertoire.cast)} in which those who {moral.conduct.phrase}
      {moral.outcome.phrase} because of it{@star_clause()}.
      """)
    if fables.is_empty() { suggest(repertoire, moral.conduct, @star, edit page) }
    return
  }

  mention_absent(repertoire.cast, fable, edit page)
  @recital = Recital.begin(fable, @star, edit page)
  @stories_begun = position + 1
  @offered_casts = []
  page.say("(Press Enter to go on, or type rest. Interrupt with why or insist.)")
}

fn suggest(repertoire: Repertoire, conduct: Conduct, star: Species?, edit page: Page) {
  outcomes = repertoire.outcomes_of(conduct, star)
  if outcomes.is_empty() {
    in_star = if star is some(species) { " in {name_of(species).name}" } else { "" }
    page.say("With these animals I can prove nothing about that conduct{in_star}. {recast_advice}")
    return
  }

  page.say("{recast_advice} With this one, I could show that those who {conduct.phrase}...")
  for outcome in outcomes {
    page.item("  moral {Int(conduct) + 1} {letter(Int(outcome))}: ", outcome.phrase)
  }
}

fn mention_absent(cast: [Species], fable: Fable, edit page: Page) {
  absent = cast.filter(species => not fable.tale.plot.roles.any(role => role.species == species))
  if not absent.is_empty() { page.say("(This one has no part for {names(absent)}.)") }
}

fn Session.go_on(edit self, edit page: Page) {
  edit recital = @recital else return @begin(0, edit page)
  if recital.is_over {
    page.say("That's the end. Type another, or give me a new moral or cast.")
  } else {
    recital.go_on(edit page)
    @offered_casts = []
  }
}
