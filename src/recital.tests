import ./helpers { run_together }
import ./samples { AnyTale, assorted_tales }

test "the animal does the deed that was printed beside the letter that I typed" (
  any_tale: AnyTale,
  line: u8,
  pick: u8,
) {
  tale = any_tale.tale()
  if tale.steps.is_empty() { return }
  at = Int(line) % tale.steps.size
  ordered = Moral { conduct: :lie, outcome: :disbelieved }
  recital = Recital { tale, ordered, star: none, fable: none, told: tale.steps.size }
  var page = Page()
  if tale.steps[at].event is :mishap(_) {
    expect recital.insist(:line(at + 1), edit page) fails :not_a_choice
    return
  }

  response = recital.insist(:line(at + 1), edit page)
  expect run_together(page).contains("Type a letter.") == (response == :asked(at))
  if response is :changed(story) {
    expect story.tale.steps[at].act() != tale.steps[at].act()
    return
  }

  offers = page.lines.filter(row => row.starts_with("  "))
  position = Int(pick) % offers.size
  offer = offers[position].strip_prefix("  {letter(position)}. ") else panic("offers are in order")

  // No two offers read alike, unless the plot has an animal twice, which no cast can.
  if Set.of(tale.plot.roles.map(role => role.species)).size == tale.plot.roles.size {
    expect Set.of(offers.map(row => "{row[5..]}")).size == offers.size
  }

  var reply = Page(), reason = Page()
  story = recital.changed(at, position, edit reply)
  expect run_together(reply).starts_with("Very well. It went like this instead. {at + 1}. ")
  story.explain(:line(at + 1), edit reason)
  expect run_together(reason).contains(" chose to {offer} because ")
}

test "he says whom a moral is about just when the replay is of someone other than the star" {
  var own = 0, others = 0
  ordered = Moral { conduct: :refuse_help, outcome: :make_enemy }
  for tale in assorted_tales().first_items(40) {
    star = tale.plot.roles[0].species
    fable = admit(tale, ordered, 0, star) else continue
    var recital = Recital { tale, ordered, star, fable, told: tale.steps.size }
    var ending = Page(), replay = Page()
    recital.go_on(edit ending)
    recital.justify(edit replay)
    ["Had", "the", hero, ..] = replay.lines[0].words().list() else panic("a replay names its hero")
    moral = "MORAL: {fable.moral.sentence()}"
    if hero == star.title {
      expect run_together(ending).ends_with(moral)
      own += 1
    } else {
      expect run_together(ending)
        .ends_with("{moral} That's about the {hero}, and not the {star.title}.")
      others += 1
    }
  }

  expect own > 0 and others > 0
}
