// The proof that an animal goes only by what it believes. It compares two stories that differ in
// any of the things that one animal doesn't know.
part of tales

// Whether two worlds differ only in the mishap to come, and in the other animals' minds.
spec fn World.looks_like(self, other: World, seat: Seat) -> Bool {
  seat < @minds.size
    and seat < other.minds.size
    and other.minds[seat] == @minds[seat]
    and other.scene == @scene
    and other.question == @question
    and other.approaches == @approaches
}

// Whether the same thing happens in two steps, whatever the reasons for it.
spec fn Step.looks_like(self, other: Step) -> Bool {
  other.act() == @act()
    and other.overruled?.act == @overruled?.act
    and (@event is :choice(_) or other.event == @event)
}

// Two stories have had the same events up to `at`, and the same animal then chooses for itself in
// both. If their plots differ only in what it doesn't know, it does the same, for the same want.
pub proof fn goes_by_its_beliefs(one: Tale, other: Tale, seat: Seat, at: Size, bar: Bar?) {
  require one.plot.looks_like(other.plot, seat)
  require at < one.steps.size and at < other.steps.size
  require every earlier in 0..at { one.steps[earlier].looks_like(other.steps[earlier]) }
  require one.steps[at].is_own_choice(seat, bar) and other.steps[at].is_own_choice(seat, bar)

  claim one.steps[at].event == other.steps[at].event

  nothing_is_given_away(one, other, seat, at)

  // The two worlds look the same to the animal, and its intention reads nothing else.
  intends_alike(one.steps[at].before, other.steps[at].before, seat, bar)
}

spec fn Step.is_own_choice(self, seat: Seat, bar: Bar?) -> Bool {
  @act()?.actor() == seat and @overruled is none and @is_due(bar, [])
}

proof fn nothing_is_given_away(one: Tale, other: Tale, seat: Seat, at: Size) {
  require one.plot.looks_like(other.plot, seat)
  require at < one.steps.size and at < other.steps.size
  require every earlier in 0..at { one.steps[earlier].looks_like(other.steps[earlier]) }

  claim one.steps[at].before.looks_like(other.steps[at].before, seat)

  decreases at

  if at == 0 {
    opens_alike(one.plot, other.plot, seat)
  } else {
    nothing_is_given_away(one, other, seat, at - 1)
    goes_on_alike(one.steps[at - 1], other.steps[at - 1], seat)
  }
}

proof fn opens_alike(one: Plot, other: Plot, seat: Seat) {
  require one.looks_like(other, seat)

  claim World(one).looks_like(World(other), seat)
}

proof fn goes_on_alike(one: Step, other: Step, seat: Seat) {
  require one.before.looks_like(other.before, seat) and one.looks_like(other)

  claim if one.after() returns next and other.after() returns other_next {
    next.looks_like(other_next, seat)
  }
}

// No animal, however shrewd, can read another's mind or foresee the mishap.
pub proof fn intends_alike(one: World, other: World, seat: Seat, bar: Bar?) {
  require one.looks_like(other, seat)

  claim if one.intention(one.minds[seat], bar) returns choice
      and other.intention(other.minds[seat], bar) returns other_choice {
    choice == other_choice
  }
}
