The Country on the Rug, seed 48

1. Grandmother’s Demonstration (G6)
  Flicked by Grandmother from F1; off Uncle’s Improvements; off the hem; over Gently Grandmother Pass; off Port I’d Only Just Poured That; struck by bone 2 at Lower Sorry-under-Tea; camels, marooned.

2. Uncle’s Demonstration (E6)
  Flicked by Uncle from A5; over Meant-to-Do-That Gap; off the Immovable Cat; off Saraa’s Knee Alps; over Great Cat Pass; struck by bone 3 at Much Arguing-under-Tea; into bone 1 at Lower Sorry-under-Tea; at rest as sheep.

3. Saraa’s Apology to the Cat (C6)
  Flicked by Saraa from H1; into bone 2 at Much Arguing-under-Tea; off the Immovable Cat; at rest as horses.

4. Little Bat’s Last Turn Ever (G5)
  Flicked by Little Bat from J6; through the air; into the tea; camels, marooned.

The Gulf of Fetch a Cloth (G5)
  Tea, until Little Bat flicked bone 4. It maroons 2 herds of camels.

Lower Sorry-under-Tea (F5)
  Founded when Saraa’s flick sent Uncle’s bone 2 into Grandmother’s bone 1.

Much Arguing-under-Tea (E4)
  Founded when Saraa’s bone 3 hit Uncle’s bone 2.

Gently Grandmother Pass (E2)
  Opened when Grandmother’s bone 1 went over Uncle’s Improvements.

Meant-to-Do-That Gap (B5)
  Opened when Uncle’s bone 2 went over Saraa’s Knee Alps.

Great Cat Pass (C3)
  Opened when Uncle’s bone 2 went over the Clawback Range.

The Clawback Range (C4)
  Kneaded up by the cat, whom Grandmother let in.

The Nothing-Under-There Range (I2)
  Raised when Grandmother swept something under the rug.

Uncle’s Improvements (E2)
  Raised when Uncle tried to pull the rug flat.

Saraa’s Knee Alps (B4)
  Raised when Saraa knelt on the felt for a better look.

The Sitting-Down Hills (H7)
  Raised when Little Bat sat down all at once.

Port I’d Only Just Poured That (G3)
  Little Bat put the tea down here, where it would be safe.

The Immovable Cat (C5)
  Grandmother let the cat in. It has not recognized any border since.

The Lost Slipper of Uncle (D7)
  Kicked off by Uncle, who is still looking for it.

The Unfinished Scarf (C6)
  Dropped by Little Bat in the middle of a row.
