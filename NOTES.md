# Notes

## Open questions
1. Should a run refuse if the shell sends its output to the household file, as `>> home.txt` does? Only
   `--out` is checked. With `> home.txt`, the shell has emptied the file before the run starts.
2. On a map that's too crowded for all its names, should a clear tail give way to another name? For
   now it doesn't, so a name can be left off, and reported, that would fit if a tail were hidden.

## Rules that must always hold
1. I can follow any road with a finger, bounce by bounce, from the flick to the herd.
2. There are exactly as many herds as bones, each where its bone lies and of the animal it shows.
3. Every landmark has a cause in the game, and the map tells me what it was.
4. Everyone in my family is blamed for something.
5. I can read every name: none is covered, cut off or lost in the pattern.
6. One wild flick upsets the tea, and there are camels marooned in the sea that it leaves.
7. The same seed, family, household and number of bones give me the same map.
8. Every town and pass is blamed on the player whose flick caused it, and its entry says so.
9. Every name is on the map, or I'm told which isn't.
10. Every fact in an accepted household file is in the gazetteer, in my words, and blamed on the
    player I named.
11. No two landmarks share a name. Names that differ only in capitals are different names.
12. With eight things, I can still follow every road and read every name.
13. The town that I name has my words for its name, wherever it's mentioned.
14. A household file with no `town` line gives the same output, byte for byte, as it did before there
    were `town` lines. But a game in which two passes shared a spot is played differently, and a
    map's names may have moved so that their tails are clear.
15. A run never changes my household file, or drops one that I gave.
16. No two passes share a spot, unless I'm told of a tangle.
17. I can follow every name's tail to its landmark, or I'm told which I can't.

## Other rules
- Players flick in the order given, one new bone a turn, from anywhere on the hem. The first of them
  starts, unless the household says who upsets the tea. There are nine bones unless `--bones` says
  otherwise, or one each in a family of more than nine. The rug grows longer to hold them.
- Everyone rucks the felt before play, so a player who gets no flick still has a mountain range.
- A struck bone tumbles again, and its road carries on from the town where it was struck.
  The road is still its owner's, but its towns and passes are the fault of the player whose turn it
  was, however many bones passed the blow along. Their names follow the blame, and their entries
  read "when Saraa’s flick sent Uncle’s bone 2 over" or "into".
- A town is self-inflicted if the flicker owns the bone that's hit.
- A road may be a Revenge only if its bone hit another player's on the turn that it was flicked, and
  isn't its owner's first.
- The game is stage-managed. Each turn keeps the most eventful of several flicks whose roads are
  clear to follow, or the least tangled if 20,000 tries find none. Faces favor scarce animals.
- The wild flick is in the air until it hits the bowl, so it may cross a range without a pass.
- The tea rolls every bone that it reaches over to camel, starting with the wild one.
- The tea also maroons a bone that's right on its shore. A town that it covers is "under Tea",
  unless the household named it.
- A camel is marooned even if the foot of a range reaches its island.
- A ricochet has no name of its own. It's told in its road's entry in the gazetteer.
- A line of the sheet's gazetteer never breaks between "bone" and its number.
- A name that fits nowhere on the map, even at a smaller size, is only in the gazetteer, with its
  grid square.
- A tail is clear if it keeps off other names, herds, towns, hazards and flicks, and off every
  medallion, even one on its own road or its own hazard's rim. It may cross a road or another tail, if
  it's out of sight for no more than about a quarter of a grid square, and shows again before its
  landmark. Its length doesn't matter.
- The warning of a hidden tail gives the landmark's grid square, and not the name's. There's none with
  `--story`.
- A range's name keeps off every other range, foot included, unless it has no other place with a
  clear tail.
- Spaces in a player's name are tidied. A name that's blank, or has control characters or marks that
  change the direction of text, is refused. Two players may share a name.
- A player's name is never reworded, though towns and ranges are lettered in capitals. But the opening
  "The" of a thing's, a habit's or a town's NAME is "the" in mid-sentence even if it opens a player's
  name too.
- The names don't affect the game, but the number of players does, and so does the number of further
  things.
- A household file's words, players and landmark names are matched exactly once they're tidied, so
  capitals count.
- A household file's lines end with LF or CR LF, and it may open with a byte-order mark. A line that
  isn't UTF-8 is a bad line, even if it's a comment.
- A habit never replaces the stock cat's range either.
- A further thing bounces bones as the slipper does, whatever its picture. The rug grows for it at
  the south end, so the rucks and the other hazards stay where they were.
- Names that are too wide for the rug can still be left off with eight things, as they can with
  none, and are reported. The rug doesn't grow for a name.
- A landmark that gives up its name to the household takes one that no other landmark has. So does
  the later of two that `tea` would leave with one name, because two players share theirs.
- A `town` line changes at most two of the names that the rest of the file gives: the town's, and that
  of a landmark that had NAME. That landmark never takes the town's old name, though a thing or a
  habit may be given it.
- A `town` line is refused before any game is played if WHO flicks no bone, or none but the game's
  first and last. That goes by the turns after any `tea` line.
- With no `--seed`, a `town` line gets the first of up to 20 seeds in which WHO founds a town. Nothing
  is said of the games that were passed over, not even of their tangles.
- Whether WHO can found a town is only known once the whole file is read, so any other bad line is
  reported first, even a later one.
