# Reviews

## 2027-01-07, at 19c1bc9

### Bugs
**1. Two roads can merge at one pass, which then has two names.** It's rare: one of 4,000 maps that
were read in full, and none in a search of 5,500 more games with the stock family.
- Input: `rug --seed 11794 --bones 16 Mum Dad Priya Gran Jo`. Look at square H10.
- Right answer: roads 1 and 4 cross Mount Mum’s Knee at passes of their own, or standard error says
  that bone 4's flick is tangled. SPEC.md says that any road can be followed with a finger, and
  README.md that roads keep off other roads' passes and don't run side by side.
- What it did: Mind Out Saddle (bone 1, Mum's fault) and Too Hard Pass (bone 4, Gran's fault) are both
  drawn at exactly (1397.9, 1767.7). The map shows one gate, with both names pointing at it. Road 4
  joins road 1 before the gate and lies on top of it, going the same way, so only their colors say
  which is which afterwards. It exits with 0, and standard error is empty. `test/landmarks.py` fails
  on this game too.

### For the owner to decide
1. **In a large family, some players can hardly ever have the town.** This adds to the open question
   in NOTES.md. With `Mum Dad Priya Gran Bea Jo Al Sam` and the usual nine bones,
   `town | Mum | Much Wenlock` is refused on all of seeds 1 to 100, and Dad's on 99. With `tea | Dad`,
   Dad's is refused on all 100. The message says to try another seed or more bones, but only more
   bones will help much, so trying other seeds automatically wouldn't settle it. README.md's own
   example, with `Mum Dad Priya`, is refused on 18 of those seeds.
2. **`--out` can replace the household file.** `rug --seed 7 --household home.txt --out home.txt`
   exits with 0, and the facts are lost. Should it refuse?
3. **A name can be far from its landmark, or have a hidden tail, with no warning.** With `--seed 2472`,
   the town Grandmother’s Grievance is in B7, but its name is in G7, beside a pass, on a thin thread
   that crosses several roads. With `--seed 2747`, road 5's tail crosses road 2 and runs under a
   medallion, as NOTES.md allows. Three of 2,000 maps with the stock family had a tail that was hidden
   or at least three squares long. Should those be reported, as missing names are?
4. **A household file whose lines end with a bare CR can be ignored without a word.** If it opens with
   a comment, as in `printf '# our house\rtea | Uncle\r'`, it's all one comment. The map has none of
   its facts, and the exit code is 0. NOTES.md only allows LF and CR LF. Should it be refused?

### What was tried
- 2,000 maps with mixed families and households and up to 30 bones, and 2,000 with the stock family, a
  third with eight things, through the readers in `test/`. The second lot was also checked for roads
  over hazards, across ranges or off the rug, and for herds and ranges that touch. No run panicked,
  left a name off or reported a tangle. Four whole maps were looked at in a browser.
- Over 400 games in which a town, things or a habit took names that other landmarks had, with `tea`,
  a pet called Great Dane, and players called Great, Lesser and The Boss. No two landmarks shared a
  name, the town was right in both its roads' entries, and nothing else was renamed.
- Hebrew, Arabic, Mongolian, emoji, lone accents, noncharacters and XML's own marks in players' names.
  Every map was well-formed.
- A household file from a pipe, through a link, and made of the program's own story. `--out` to a link,
  a pipe, a folder and a missing folder, and printing to a full disk. `--household /dev/zero` reads
  until it's killed.
- All the limits at once, with the widest names and the largest household: 143 seconds, with 412 lines
  of warnings. Names were only left off when a player's name was 40 of the widest letters.
