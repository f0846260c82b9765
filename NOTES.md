# Notes

## Rules that must always hold
1. I can follow any road with a finger, bounce by bounce, from the flick to the herd, even with eight
   things on the rug. No two passes share a spot, unless I'm told of a tangle.
2. There are exactly as many herds as bones, each where its bone lies and of the animal it shows.
3. Every landmark has a cause in the game, and the map tells me what it was. A town or a pass is blamed
   on the player whose flick caused it, and its entry says so.
4. Everyone in my family is blamed for something.
5. I can read every name on the map, even with eight things on the rug: none is covered, cut off or
   lost in the pattern. I'm told of any name that's left off, and of any whose tail I can't follow to
   its landmark.
6. One wild flick upsets the tea, and there are camels marooned in the sea that it leaves.
7. The same seed, family, household and number of bones give me the same map.
8. Every fact in an accepted household file is in the gazetteer, in my words, and blamed on the player
   I named. My town has my name for it wherever it's mentioned.
9. No two landmarks share a name.
10. A run never changes my household file, or drops one that I gave.

## Other rules
The game:
- Players flick in the order given, one new bone a turn, from anywhere on the hem. The first of them
  starts, unless the household says who upsets the tea.
- The players' names don't affect the game, but their number does.
- Everyone rucks the felt before play, so a player who gets no flick still has a mountain range.
- Each turn keeps the most eventful of several flicks whose roads are clear to follow, or the least
  tangled if 20,000 tries find none. Faces favor scarce animals.
- A struck bone tumbles again, and its road carries on from the town where it was struck. The road is
  still its owner's, but its towns and passes are named for the player whose turn it was, however many
  bones passed the blow along. Their entries read "when Saraa’s flick sent Uncle’s bone 2 over" or
  "into".
- The wild flick is in the air until it hits the bowl, so it may cross a range without a pass.
- The tea rolls every bone that it reaches over to camel, starting with the wild one. It also maroons a
  bone that's right on its shore, or whose island the foot of a range reaches.

Names:
- A town is self-inflicted if the flicker owns the bone that's hit.
- A player's first bone is never a Revenge.
- A town that the tea covers is "-under-Tea", unless the household named it.
- A ricochet has no name of its own. It's told in its road's entry in the gazetteer.
- A player's name is refused if it's blank, or has control characters or marks that change the
  direction of text.
- The opening "The" of a household's NAME is "the" in mid-sentence even if it opens a player's name too.
- If `tea` would leave two landmarks with one name, because two players share theirs, the later takes
  a name that no other landmark has.

The map:
- A name is tried at a smaller size before it's left off. The rug doesn't grow for a name.
- A tail is clear if it keeps off other names, herds, towns, hazards and flicks, and off every
  medallion, even one on its own road or its own hazard's rim. It may cross a road or another tail, if
  it's out of sight for no more than about a quarter of a grid square, and shows again before its
  landmark. Its length doesn't matter.
- The warning of a hidden tail gives the landmark's grid square, and not the name's. There's none with
  `--story`.

The household file:
- Its words, players and landmark names are matched exactly once they're tidied, so capitals count.
- A line that isn't UTF-8 is a bad line, even if it's a comment.
- A habit never replaces the range of the pet or the stock cat.
- A further thing bounces bones as the slipper does, whatever its picture. The rug grows for it at the
  south end.
- A thing or a habit may be given the name that our town would have had.
- Whether WHO can found a town is judged once the whole file is read, by the turns after any `tea` line.
  So any other bad line is reported first, even a later one. If WHO has too few flicks, no game is played.
- Nothing is said of the seeds that were passed over for lack of our town, not even of their tangles.
