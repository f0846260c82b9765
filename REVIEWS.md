# Reviews

## 2027-01-07, at 19c1bc9

### Bugs
**1. Two roads can merge at one pass, which then has two names.** It's rare: one of 4,000 maps that
were read in full, and none in a search of 5,500 more games with the stock family.
- Input: `rug --seed 11794 --bones 16 Mum Dad Priya Gran Jo`. Look at square H10.
- Right answer: roads 1 and 4 cross Mount Mum’s Knee at passes of their own, or standard error says
  that bone 4's flick is tangled. SPEC.md says that any road can be followed with a finger, and
  README.md that roads keep off other roads' passes and don't run side by side.
- What it did: Mind Out Saddle (bone 1, Mum's fault) and Too Hard Pass (bone 4, Gran's fault) are both
  drawn at exactly (1397.9, 1767.7). The map shows one gate, with both names pointing at it. Road 4
  joins road 1 before the gate and lies on top of it, going the same way, so only their colors say
  which is which afterwards. It exits with 0, and standard error is empty. `test/landmarks.py` fails
  on this game too.

### For the owner to decide
1. **In a large family, some players can hardly ever have the town.** This adds to the open question
   in NOTES.md. With `Mum Dad Priya Gran Bea Jo Al Sam` and the usual nine bones,
   `town | Mum | Much Wenlock` is refused on all of seeds 1 to 100, and Dad's on 99. With `tea | Dad`,
   Dad's is refused on all 100. The message says to try another seed or more bones, but only more
   bones will help much, so trying other seeds automatically wouldn't settle it. README.md's own
   example, with `Mum Dad Priya`, is refused on 18 of those seeds.
2. **`--out` can replace the household file.** `rug --seed 7 --household home.txt --out home.txt`
   exits with 0, and the facts are lost. Should it refuse?
3. **A name can be far from its landmark, or have a hidden tail, with no warning.** With `--seed 2472`,
   the town Grandmother’s Grievance is in B7, but its name is in G7, beside a pass, on a thin thread
   that crosses several roads. With `--seed 2747`, road 5's tail crosses road 2 and runs under a
   medallion, as NOTES.md allows. Three of 2,000 maps with the stock family had a tail that was hidden
   or at least three squares long. Should those be reported, as missing names are?
4. **A household file whose lines end with a bare CR can be ignored without a word.** If it opens with
   a comment, as in `printf '# our house\rtea | Uncle\r'`, it's all one comment. The map has none of
   its facts, and the exit code is 0. NOTES.md only allows LF and CR LF. Should it be refused?

### What was tried
- 2,000 maps with mixed families and households and up to 30 bones, and 2,000 with the stock family, a
  third with eight things, through the readers in `test/`. The second lot was also checked for roads
  over hazards, across ranges or off the rug, and for herds and ranges that touch. No run panicked,
  left a name off or reported a tangle. Four whole maps were looked at in a browser.
- Over 400 games in which a town, things or a habit took names that other landmarks had, with `tea`,
  a pet called Great Dane, and players called Great, Lesser and The Boss. No two landmarks shared a
  name, the town was right in both its roads' entries, and nothing else was renamed.
- Hebrew, Arabic, Mongolian, emoji, lone accents, noncharacters and XML's own marks in players' names.
  Every map was well-formed.
- A household file from a pipe, through a link, and made of the program's own story. `--out` to a link,
  a pipe, a folder and a missing folder, and printing to a full disk. `--household /dev/zero` reads
  until it's killed.
- All the limits at once, with the widest names and the largest household: 143 seconds, with 412 lines
  of warnings. Names were only left off when a player's name was 40 of the widest letters.

## 2027-01-07, a second review, at 97a53e2

The code hasn't changed since the review above, so its bug and its questions still stand.

### Bugs
**1. A town's name can point at a road, and not at the town.** It's mild, since the gazetteer has the
right square. On at least 13 of 1,437 usual maps, a town's tail went under a road well short of the
town and never came out. On seven of those, the hidden part was at least as long as a herd's radius.
- Input: `rug --seed 620468`. Look at squares D4 and D5.
- Right answer: the tail of GRANDMOTHER-UPON-UNCLE can be followed to its town in D5. NOTES.md allows
  a partly hidden tail only for a name that has no place with a clear one. Here the same plate fits a
  third of a square to the west, with a tail that touches no road.
- What it did: the tail runs into road 5 in D4, and stays under it all the way to the town. So the
  name seems to point at the road, and the town seems to have no name. It exits with 0, and standard
  error is empty. The readers in `test/` pass, as they don't look for tails under roads.
- With `--seed 147076`, LITTLE BAT-UPON-GRANDMOTHER seems to name the crossing of roads 1 and 6 in B4,
  though its town is in A3. `--seed 37917` does the same with LITTLE BAT’S GRIEVANCE. I found no clear
  place for those two, so they also bear on question 3 above.

### For the owner to decide
1. **A second `--household` drops the first file without a word.** With `town | Priya | Much Wenlock`
   in a.txt and `tea | Dad` in b.txt, `rug -s 2 -b 6 --household a.txt --household b.txt Mum Dad Priya`
   exits with 0 and has no Much Wenlock. The last `--seed` wins too, but someone could expect two files
   to add up. Should it be refused? Joining the files is no cure if the second opens with a byte-order
   mark: its first line is refused with "the first word has to be pet, thing, habit, tea or town, and
   not "town"", where the mark can't be seen.
2. **Hands can cover a grid number on both borders.** With `--seed 758233`, neither side shows row 3.
   By the hands' positions, roughly one usual map in 30 loses a number or a letter like that. It can
   be worked out from its neighbors.
3. **A name that ends in a full stop gets a second.** With `pet | Mum | dog | Biscuit Jr.` and
   `-s 2 -b 6 Mum Dad Priya`, a pass's entry ends "went over Mount Biscuit Jr..". A DEED is spared that.

### What was tried
- The readers in `test/`, on sizes and names that the first review had few of: 2,811 maps with one to
  four players and up to 12 bones, 74 with 31 to 90 bones, 228 with 9 to 60 players, and 1,107 with
  long but real names. About a quarter had eight things. No run panicked or warned. The only failures
  were three hidden tails with the long names, which is question 3 above.
- On those maps, things that the readers don't look for: a dry herd that's ringed by the sea, camels
  in a separate pond, the wild flick over its own herd or off the rug, hazards and ranges that overlap,
  a road through a range with no pass, and one road number on top of another. There were none.
- 1,437 usual maps, with the stock family and nine bones, for tails under roads and gates, and hands
  over the grid's labels.
- 400 games against builds from before the household file and before the `town` line. Every output
  was the same, byte for byte. A `town` line that took another landmark's name renamed only those two.
- In a browser: Hebrew, Arabic, Cyrillic and Turkish names, joined emoji, six of the household's
  pictures, and part of a 300-bone map. All could be read. That map (`-s 12 -b 300 Mum Dad`) took 105
  seconds, where README.md says about a minute.
- Every spelling of the options, repeated options, odd seeds, arguments that aren't UTF-8, a UTF-16
  file, a map given as the household file, and `--out` to a private file and to a very long name.
