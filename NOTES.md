# Notes

## Open questions about the spec
There are none.

## Rules that must always hold
1. Every animal acts for a want of its own, even when a listener insists.
2. An animal goes only by what it believes. What it doesn't know never changes what it does.
3. Every story comes to an end.
4. I get a story that proves the moral I ordered, of my star and with animals from my cast, or I'm
   told that he found none. If I picked a cast that he offered, `tell` gives me one.
5. While there's a star, he never gives a moral about another animal without saying so.
6. He never guesses which choice I mean. `why` explains the one that I pointed to, or asks which.
   `insist` changes that one or nothing, what was told before it stays told, and the animal does
   what I said.
7. The copy is the story that I heard, word for word, with my changes in it and none of the lines
   that they replaced.
8. Neither `copy` nor a line with an escape character in it, as from an arrow key, changes anything.
   The story, its line numbers and any lettered offer stay as they were.
9. A moral is attached only if the conduct really leads to the outcome in that story, as set out
   below. That goes for the stories that he plans, the morals that he admits after a change, `casts`
   and the list of what he could prove. A story that fails is passed over, even if none is left.

README.md says what a *hero*, a *replay* and a *dealing* are.

### What every moral needs
- The hero behaves that way, and the outcome comes to the hero. It doesn't come in the replay. An
  outcome goes by the ending, unless the next list says otherwise.
- The conduct needn't be the only cause. But the outcome mustn't turn on different conduct of the
  hero's in a later dealing, even the same deal over again, unless that's asking for help.
- To be safe, he asks the same of the replay. He drops a moral if the outcome comes there once some
  other conduct of the hero's is barred, though the hero is then free to take up the first conduct
  again. So he may withhold a sound moral.

### What each outcome adds
- **Lose what they have.** The hero loses food to a trick or a threat, and not by giving or paying.
  No trick or threat takes its food in the replay. Nor does a flood, unless the hero was robbed in
  the very dealing of its conduct, as by singing, giving in or running after a feast.
- **Keep what they have.** From its conduct on, the hero never loses its home, and loses food only
  by giving, sharing or paying. A guest loses its home when a storm brings down its host's. Giving
  in to a bully isn't giving, and the food that goes with a collar is pay.
- **Keep what they have, or eat well.** The moral doesn't rest on the line where the basket's food
  is shared or taken.
- **Eat well, find a home, make an enemy, are left without help, or are not believed.** If the hero
  goes on to break its word, lie or bully, other than by the moral's own conduct, the story shows
  both the conduct and the outcome before the first dealing in which it does. So a guest who asks
  for shelter and turns its host out doesn't find a home by asking. Flattery is lying, and snatching
  what a dupe drops breaks no promise.
- **Are not believed.** The hero is a known cheat, and its honest request is turned down out of
  doubt. In the replay nobody turns it down out of doubt, from the conduct on. There that takes in a
  promise that isn't trusted and a lie that's seen through, but not a refusal out of a grudge or
  idleness.
- **Find help in need.** The helper doesn't at once betray the hero. In the replay nobody grants the
  hero's request for food, shelter, rescue, mercy or protection, or cuts it out of the net for a
  reward, even if that aid doesn't last or is then betrayed.
- **Live in safety.** The hero has been in fear, and ends rid of it, out of the net and out of
  anyone's service. Nobody threatens it once its fear is over. No line of the story makes it a
  servant, even before its conduct, though it may be one when the story opens. The replay leaves it
  in fear, and not merely unfree.
- **Win a friend.** The hero has newly helped or dealt fairly with an animal, which doesn't then
  cheat, threaten, lie to or turn away the hero, or end as its bully or master.
- **Make an enemy.** The hero has newly wronged an animal, which doesn't then let bygones be
  bygones.

### What each conduct adds
- **Trust a promise, or believe every rumor.** The hero is really taken in. One that goes along
  without being fooled, even because a listener insisted, can only be said to listen to flattery or
  grasp at more, since those say only what it did.
- **Help others.** The hero doesn't at once betray the one that it helped.

## Other rules
### Orders and stories
- The same moral and cast always give the same stories, in the same order.
- A story that he plans has one to five dealings. One that a listener has changed may run longer.
- A short fable has parts for four animals at most, and he names those that he left out.
- He tries a fixed number of plots, so a large cast can miss a story that part of it has. All 18
  animals do for `moral 17 g`, which the Lion and the Mouse can prove.
- He doesn't guess at a moral. Each half has to be one of his phrases, the start of just one of
  them, one of a few synonyms, or its number or letter.
- To "take in the homeless", or "take in a stranger", is to shelter anyone who asks, even a friend
  or a master.
- He proves unedifying morals too, such as "those who flatter eat well".
- When he finds no story, he points to `casts`, and lists the outcomes of that conduct for which
  `tell` would give a story, with that cast and star.
- A new moral, cast or star ends the story that's being told, even if it's the same as before.
- Case and plain punctuation are ignored, so `insist -1` means line 1, and `?` is an empty line.
  In every command, ‘ ’ “ ” … – and — are read as a comma is.

### The animals
- Sly and wise animals know the others' natures. The rest take everyone to be kind until they see a
  threat or a cheat, and everyone sees those.
- Nobody tries the same thing on the same animal twice, unless a mishap comes between.

### The star
- A star lasts through new morals and casts.
- With a star he gives the stories that he'd give without one, in the same order, less those about
  another animal.
- With a moral, and a cast that lacks the star, he says so and points to `casts`. That's all he says
  if asked to begin.

### Finding a cast
- `casts` offers the first five casts, or fewer, with which `tell` would give a story. The present
  cast may be one of them. It takes under ten seconds, even to find none.
- Pairs come first: those with two animals of the present cast, then one, then none. He passes over
  a pair if one of its animals, other than the star, is already in two offers.
- Only if no pair works does he try threes: any three of the Crow, Lion, Stork and Wolf, or the star
  and two others of those. An animal may be in any number of these offers. He tries no other cast.
- Each offer names its animals alphabetically, and ties between casts go alphabetically too. Threes
  go alphabetically, whatever they share with the present cast.

### Lettered offers
- A letter answers only the latest offer, from `casts` or `insist`. Picking a cast does just what
  typing it would.
- An offer lapses when a moral, cast or star is given, or a story begins, goes on or is changed. It
  outlasts all else, such as a `tell`, `another` or `casts` that finds nothing, an `insist` that he
  turns down, and Enter after the end.

### Asking and insisting
- Only lines that have been told can be asked about or insisted on, even after the ending. A mishap
  is nobody's choice.
- A `why` with "moral" in it is `why moral`. Any other with digits in it is about the line with the
  first number, whatever else it says. In a deed, "wasnt" does for "wasn't".
- The last sentence of `why moral` is about the replay from the conduct on, and denies nothing that
  the replay shows. After a fright or a meal that doesn't count, he says how things stand "in the
  end". A hero who is freed and caught again "would not have stayed free", and one whom a flood robs
  would not have been left the poorer "by anyone". "A good name" is lost by cheating, and not by
  bullying.
- When a listener insists, he lets a lesser want of the animal's win. He offers no choice that
  serves none.
- Insisting drops all that came after that line, including later insistence.
- The animal doesn't go back to what it was told not to do, unless a mishap comes first. That holds
  in a replay too, where it holds back if what was put in its place is barred, and goes ahead only
  if holding back is barred.
- What's ruled out is one deal, and not the same deed under another. A Dog who's made to leave the
  net uncut may cut it two lines later, for a reward.
- If a listener insists twice on one line, the second pick replaces the first. Only the animal's own
  choice stays ruled out, so it may later do the first pick of its own accord.
- After a change he keeps the ordered moral if it still holds: of the star if he can, or else of
  anyone. Otherwise he gives one other moral, or says that the ending proves none. He prefers one
  about the star, and after that, one about the changed choice.

### The copy
- `copy` prints a title, the opening, each line without its number, the ending and any MORAL, with
  an empty line between them. It leaves out his prompts and asides, except the line under a MORAL
  that says it isn't about the star.
- The title is in capitals, and names the animals of the opening, in that order, even one that does
  nothing.
- An `insist` that has only offered choices isn't yet a change, so he still gives the copy.
- With other words after it, `copy` is a line that he doesn't follow.
