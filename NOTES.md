# Notes

## Open questions about the spec
- Does a guest "lose its home" under rule 16, when a storm brings down its host's? A guest counts as
  having found a home, so for now it does, and the story is passed over.

## Rules that must always hold
1. Every animal acts for a want of its own, even when a listener insists.
2. An animal goes only by what it believes. What it doesn't know never changes what it does.
3. A moral is attached only if the conduct really leads to the outcome in that story.
4. I get a story that proves the moral I ordered, with animals from my cast, or I'm told that he
   found none.
5. When I insist, either the choice that I pointed to changes, or nothing does. What was told before
   it stays told, and the animal does what I said.
6. Every story comes to an end.
7. The replay that `why moral` tells never shows the hero disbelieved, when the moral says that its
   conduct is why it isn't believed.
8. No animal that its story enslaves is said to live in safety.
9. When a moral says that its hero finds help in need, the replay that `why moral` tells never shows
   anyone coming to that hero's aid.
10. When a moral says that its hero loses what it has, either it lost food in the dealing of its
    conduct, or no flood takes its food in the replay.
11. If I pick a cast that he offers and type `tell`, I get a story for my moral and my star.
12. While there's a star, every story that he begins is about it, and he never gives a moral about
    another animal without saying so.
13. The copy is the story that I heard, word for word, with my changes in it and none of the lines
    that they replaced.
14. `copy` changes nothing: the story, its line numbers and any lettered offer stay as they were.
15. No moral says that its hero isn't believed, is left without help, eats well, finds a home or
    makes an enemy, unless the story shows both the conduct and that outcome before the first
    dealing in which the hero goes on to break its word, lie or bully. Flattery is lying. An act
    that's the moral's own conduct doesn't count.
16. From its conduct on, a hero that keeps what it has never loses its home, or loses food except by
    giving, sharing or paying.
17. No moral about eating well, or keeping what one has, rests on the line where the basket's food
    is shared or taken.
18. When a moral says that its hero loses what it has, no trick or threat takes that hero's food in
    the replay that `why moral` tells.
19. `why` explains the choice that I pointed to, or asks which I mean.
20. A line with an arrow key in it changes nothing, not even a lettered offer.

## Other rules
### Orders and stories
- The same moral and cast always give the same stories, in the same order. Nothing is saved.
- A story that he plans has one to five dealings. One that a listener has changed may run longer.
- Not every animal in the cast has to take part. A short fable has parts for four at most, and he
  names those that he left out. The opening may name an animal that then does nothing.
- He tries a fixed number of plots, and says only that he found no story. So a large cast can miss a
  story that part of it has, as all 18 animals do for `moral 17 g`, which the Lion and the Mouse can
  prove.
- He doesn't guess at a moral. Each half has to be one of his phrases, the start of just one of
  them, one of a few synonyms, or its number or letter.
- To "take in the homeless" is to shelter anyone who asks, even a friend or a master. Typing "take
  in a stranger" orders it too.
- Case and plain punctuation are ignored, so `insist -1` means line 1, and `?` is an empty line.
  In every command, ‘ ’ “ ” … – and — are read as a comma is.
- A line with an escape character anywhere in it is one that he doesn't follow, even with `quit`.
- He proves unedifying morals too, such as "those who flatter eat well".
- When he finds no story, he points to `casts`, and lists the outcomes of that conduct for which
  `tell` would give a story, with that cast and star.
- A new moral, cast or star ends the story that's being told. `tell` starts the current one afresh,
  without the listeners' changes.
- Sly and wise animals know the others' natures. The rest take everyone to be kind until they see a
  threat or a cheat, and everyone sees those.
- An animal that takes a cry from the net for a sham may still cut it when a reward is offered.
- Nobody tries the same thing on the same animal twice, unless a mishap comes between.

### The star
- A story or a moral is about its hero, the animal whose conduct `why moral` replays.
- A star lasts through new morals and casts. Naming the same star again, or `star anyone` when
  there's none, still ends the story. A `star` that he doesn't follow changes nothing.
- With a star he gives the stories that he'd give without one, in the same order, less those about
  another animal. He makes no search of his own for the star.
- With a moral, and a cast that lacks the star, he says so and points to `casts`. That's all he says
  if asked to begin.

### Finding a cast
- `casts` offers the first five casts, or fewer, with which `tell` would give a story. The present
  cast may be one of them. It takes under ten seconds, even to find none.
- Pairs come first: those with two animals of the present cast, then one, then none. He passes over
  a pair if one of its animals, other than the star, is already in two offers.
- Only if no pair works does he try threes: any three of the Crow, Lion, Stork and Wolf, or the star
  and two others of those. An animal may be in any number of these offers.
- If none of those works, he says only that he can find no cast. A larger one, even the present
  cast, may still have a story.
- Each offer names its animals alphabetically, and ties between casts go alphabetically too. Threes
  go alphabetically, whatever they share with the present cast.
- `casts` leaves the story as it is. A letter answers only the latest offer, from `casts` or
  `insist`. Picking a cast does just what typing it would. A `casts` that finds nothing leaves the
  choices from `insist` on offer.
- Casts stay on offer until a moral, cast or star is given, or a story begins, goes on or is
  changed. So they outlast a `tell` or `another` that finds nothing, and Enter after the end.

### Asking and insisting
- Only lines that have been told can be asked about or insisted on, even after the ending. A mishap
  is nobody's choice.
- A `why` with "moral" in it is `why moral`. Any other with digits in it is about the line with the
  first number, whatever else it says. In a deed, "wasnt" does for "wasn't".
- When a listener insists, he lets a lesser want of the animal's win. He offers no choice that
  serves none.
- Insisting drops all that came after that line, including later insistence. The animal doesn't go
  back to what it was told not to do, unless a mishap comes first.
- What a listener insists on doesn't cover the same deed under another deal. A Dog who's made to
  leave the net uncut may cut it two lines later, for a reward.
- If a listener insists twice on one line, the second pick replaces the first. Only the animal's own
  choice stays ruled out, so it may later do the first pick of its own accord.
- What a listener ruled out stays ruled out in a replay. If what was put in its place is barred, the
  animal holds back. Only a mishap, or a bar on the other side of the choice, lets it go ahead.
- An `insist` that changes nothing leaves any lettered choices that he has just offered on offer.
- After a change he keeps the ordered moral if it still holds: of the star if he can, or else of
  anyone. Otherwise he gives one other moral, or says that the ending proves none. He prefers one
  about the star, and after that, one about the changed choice.

### The copy
- `copy` prints a title, the opening, each line without its number, the ending and any MORAL, with
  an empty line between them. It leaves out his prompts and asides, except the line under a MORAL
  that says it isn't about the star.
- The title is in capitals, and names the animals of the opening, in that order. That includes one
  that a change has left with nothing to do.
- He gives no copy until he has told the ending, or told it again after a change. An `insist` that
  has only offered choices isn't yet a change.
- With other words after it, `copy` is a line that he doesn't follow.

### What proves a moral
- Conduct "really leads to" an outcome if the animal behaves that way, the outcome comes to that
  same animal, and it doesn't come when the story is replayed from that moment with the animal
  barred from the conduct. The conduct needn't be the only cause, but it doesn't count if the
  outcome turns on different conduct of that animal's in a later dealing, even the same deal over
  again.
- He may withhold a sound moral, to be safe. He also drops one if, in the replay, the outcome comes
  once some other conduct of the hero's is barred, though in that second replay the hero is free to
  take up the first conduct again.
- Rules 9, 10 and 15 to 18 hold for the stories that he plans, the morals that he admits after a
  change, `casts` and the list of what he could prove. A story that fails them is passed over, even
  if none is left.
- Under rule 15, a wrong in the conduct's own dealing leaves no conduct to show. So a guest who asks
  for shelter and turns its host out doesn't "find a home" by asking. Snatching what a dupe drops
  breaks no promise.
- Under rule 16, giving in to a bully isn't giving, and the food that goes with a collar is pay.
- Rule 15 only asks that the moral be shown first, so one who keeps its word may break it later.
- A moral may rest on a stroke of luck that only the replay shows. A hero may find help in a need
  that its own conduct brought about, and be cheated by a flatterer whom it saw through.
- Any other outcome goes by the ending, except as this page says. A replay in which the hero is
  freed and then caught again still shows that it wouldn't have won its freedom, and `why moral`
  says that it "would not have stayed free".
- An animal that goes along with a lie without being fooled hasn't trusted a promise or believed a
  rumor, even if a listener insisted. It has still listened to flattery or grasped at more, since
  those say only what it did.
- In a replay, the hero is "disbelieved" whenever someone turns it down out of doubt, from the
  conduct on. Besides an honest request that isn't believed, that takes in a promise that isn't
  trusted ("I don't trust you an inch") and a lie that's seen through. A refusal out of a grudge or
  idleness doesn't count. In the story itself, only a known cheat's honest request counts.
- To live in safety, an animal has to have been in fear, and end rid of it, out of the net and out
  of anyone's service. Nobody may threaten it once its fear is over. The replay has to leave it in
  fear, and not merely unfree. One that's enslaved before its conduct can't live in safety, even if
  it's freed. One that's a servant when the story opens, and is freed, can.
- The last sentence of `why moral` is about the replay from the conduct on. If the replay shows
  something that doesn't last or doesn't count, such as a fright or a meal, he says how things stand
  "in the end" and doesn't deny it. "A good name" is lost only by cheating, and not by bullying.
- A friend is one whom the hero has newly helped or dealt fairly with. It doesn't count if it then
  cheats, threatens, lies to or turns away the hero, or ends as its bully or master. It still counts
  if it ends in fear of the hero. An enemy is one whom the hero has newly wronged, and doesn't count
  if it then lets bygones be bygones.
- Aid in a replay is granting the hero's request for food, shelter, rescue, mercy or protection, or
  cutting it out of the net for a reward. It counts even if it doesn't last, or is then betrayed.
- An animal loses what it has only to a trick or a threat, and not by giving or paying. If that's in
  the dealing of its conduct, as by singing, giving in or running after a feast, the moral stands
  whatever flood comes in the replay. `why moral` then tells of the flood, and says that the animal
  would not have been left the poorer "by anyone".
- Help that the helper at once betrays supports no moral about helping, or about finding help.
