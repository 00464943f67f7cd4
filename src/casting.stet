// Finds casts with which the fabulist has a story for a moral.
import ./animals { Species }
import ./fabulist { Repertoire }
import ./morals { Moral }
import ./screening

pub type Cast = List<Species>

const max_offers = 5

// How many of the pairs on offer an animal may be in, unless it's the star.
const max_pairings = 2

// Those whom he calls on when no pair will do.
const regulars: List<Species> = [:crow, :lion, :stork, :wolf]

// The first few casts with which `tell` would give a story.
pub fn find(moral: Moral, star: Species?, present: [Species], attempts: Size) -> List<Cast> {
  claim every cast in result { Repertoire(cast, attempts).has_story(moral, star) }

  // With a star there are few enough pairs to search them all.
  all = pairs(star, present)
  candidates = if star is none { screening.promising(all, moral) } else { all }
  choose(candidates, star, cast => Repertoire(cast, attempts).has_story(moral, star))
}

// The offers among these pairs or, if none of them works, among the threes.
fn choose(candidates: [Cast], star: Species?, works: fn(Cast) -> Bool) -> List<Cast> {
  offers = first_working(candidates, star, works)
  if offers.is_empty() { first_working(threes(star), star, works) } else { offers }
}

fn first_working(casts: [Cast], star: Species?, works: fn(Cast) -> Bool) -> List<Cast> {
  claim every cast in result { works(cast) }

  var offers = List<Cast>()
  for cast in casts {
    if has_room(offers, cast, star) and works(cast) { offers.push(cast) }
  }

  offers
}

// Whether he'd add this cast to those on offer, if it worked. Only pairs have to be varied.
fn has_room(offers: [Cast], cast: Cast, star: Species?) -> Bool {
  is_varied = cast.all(animal => {
    star == animal or offers.count(offer => offer.has(animal)) < max_pairings
  })

  offers.size < max_offers and (is_varied or cast.size > 2)
}

// The pairs that have the star, if there is one, with those nearest to the present cast first.
fn pairs(star: Species?, present: [Species]) -> List<Cast> {
  var casts = List<Cast>()
  for at, first in Species.all {
    for second in Species.all[at + 1..] { casts.push([first, second]) }
  }

  starring(casts, star).sorted_by(cast => cast.count(animal => not present.has(animal)))
}

// The threes of regulars or, with a star, of the star and two other regulars.
fn threes(star: Species?) -> List<Cast> {
  troupe = Species.all.filter(animal => regulars.has(animal) or star == animal)
  var casts = List<Cast>()
  for first in 0..troupe.size {
    for second in first + 1..troupe.size {
      for third in troupe[second + 1..] { casts.push([troupe[first], troupe[second], third]) }
    }
  }

  starring(casts, star)
}

fn starring(casts: [Cast], star: Species?) -> List<Cast> {
  casts.filter(cast => star is none or cast.any(animal => star == animal))
}

// This is why pairs and threes come out in alphabetical order.
expect Species.all.map(species => species.name).is_sorted()
