The Country on the Rug, seed 131

1. Grandmother’s Scenic Route (G4)
  Flicked by Grandmother from J5; over Grandmother’s Shortcut; off the Great Tangle; over Is That Allowed Pass; at rest as sheep.

2. Uncle’s Overshoot (F5)
  Flicked by Uncle from A2; over Too Hard Pass; off the hem; struck by bone 3 at Lower Sorry; struck by bone 3 at You Jogged Me-under-Tea; at rest as horses.

3. Saraa’s So-Called Accident (F7)
  Flicked by Saraa from A7; off the Uncle Sat Here Massif; off the hem; into bone 2 at Lower Sorry; struck by bone 4 at Much Arguing-under-Tea; into bone 2 at You Jogged Me-under-Tea; at rest as goats.

4. Little Bat’s Demonstration (D4)
  Flicked by Little Bat from E8; into bone 3 at Much Arguing-under-Tea; off the Source of the Tea; camels, marooned.

5. Grandmother’s Last Turn Ever (E5)
  Flicked by Grandmother from E1; through the air; into the tea; camels, marooned.

The Lukewarm Sea (E5)
  Tea, until Grandmother flicked bone 5. It maroons 2 herds of camels.

Lower Sorry (E7)
  Founded when Saraa’s bone 3 hit Uncle’s bone 2.

You Jogged Me-under-Tea (E6)
  Founded when Little Bat’s flick sent Saraa’s bone 3 into Uncle’s bone 2.

Much Arguing-under-Tea (D6)
  Founded when Little Bat’s bone 4 hit Saraa’s bone 3.

Grandmother’s Shortcut (I5)
  Opened when Grandmother’s bone 1 went over Grandmother’s Knee Alps.

Is That Allowed Pass (G5)
  Opened when Grandmother’s bone 1 went over the Nothing-Under-There Range.

Too Hard Pass (C7)
  Opened when Uncle’s bone 2 went over the Uncle Sat Here Massif.

The Kneaded Mountains (G3)
  Kneaded up by the cat, whom Grandmother let in.

Grandmother’s Knee Alps (I5)
  Raised when Grandmother knelt on the felt for a better look.

The Uncle Sat Here Massif (C7)
  Raised when Uncle sat down all at once.

The Nothing-Under-There Range (G6)
  Raised when Saraa swept something under the rug.

The Elbows of Little Bat (B4)
  Raised when Little Bat leaned on one elbow to give advice.

The Source of the Tea (C5)
  Little Bat put the tea down here, where it would be safe.

The Great Cat (H3)
  Grandmother let the cat in. It has not recognized any border since.

The Great Tangle (H6)
  Dropped by Saraa in the middle of a row.

Little Bat’s Supper Plateau (C2)
  Set down by Little Bat, just for a moment.
