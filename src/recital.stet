// One story as it's being told, a line at a time.
import ./commands { Confusion, Reference }
import ./deeds { deed }
import ./explaining
import ./layout { Page }
import ./morals { Fable }
import ./telling

pub type Recital { fable: Fable, told: Size = 0, pub readonly is_over: Bool = false }
  claim @told <= @fable.tale.steps.size

pub fn Recital.begin(take fable: Fable, edit page: Page) -> Recital {
  page.say(telling.opening(fable.tale.plot))
  Recital { fable }
}

// Tells the next line, or else the ending and its moral.
pub fn Recital.go_on(edit self, edit page: Page) {
  tale = @fable.tale
  if tale.steps.get(@told) is some(step) {
    page.item("{"{@told + 1}".pad_start(2)}. ", telling.step_text(tale.plot, step))
    @told += 1
    return
  }

  page.say(telling.ending(tale))
  page.gap()
  page.item("MORAL: ", @fable.moral.sentence())
  @is_over = true
}

pub fn Recital.explain(self, reference: Reference, edit page: Page) {
  tale = @fable.tale
  at = @find(reference)
  page.item("On {at + 1}: ", explaining.why_step(tale.plot, tale.steps[at]))
}

// The step that a listener means, among those that have been told. Of an animal's choices, it's the
// one that the listener's words fit best, and then the latest.
fn Recital.find(self, reference: Reference) -> Size {
  claim if succeeds { result < @told }

  plot = @fable.tale.plot
  match reference {
    :line(number) => if 1 <= number <= @told { number - 1 } else { fail Confusion.no_such_line }
    :latest(species, words) => {
      var best: Size? = none, best_fit = 0
      for at in 0..@told {
        act = @fable.tale.steps[at].act() else continue
        if species is not none and plot.roles[act.actor()].species != species { continue }
        fit = deed(plot, act).words().list().count(word => word != "the" and words.has(word))
        if fit >= best_fit { (best, best_fit) = (at, fit) }
      }

      best else fail Confusion.no_choice_yet(species)
    }
  }
}
