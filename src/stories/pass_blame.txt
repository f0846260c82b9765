The Country on the Rug, seed 18

1. Grandmother’s Overshoot (C1)
  Flicked by Grandmother from A3; over Grandmother’s Shortcut; off the hem; off the Kneaded Mountains; at rest as horses.

2. Uncle’s Eviction (G7)
  Flicked by Uncle from E8; over Is That Allowed Pass; off the hem; struck by bone 3 at Lower Oops; over Saraa’s Shortcut; at rest as sheep.

3. Saraa’s Demonstration (I3)
  Flicked by Saraa from J6; into bone 2 at Lower Oops; off the hem; at rest as horses.

4. Little Bat’s Wild Flick (F5)
  Flicked by Little Bat from E1; through the air; into the tea; camels, marooned.

The Lukewarm Sea (F5)
  Tea, until Little Bat flicked bone 4. It maroons 1 herd of camels.

Lower Oops (J6)
  Founded when Saraa’s bone 3 hit Uncle’s bone 2.

Grandmother’s Shortcut (B3)
  Opened when Grandmother’s bone 1 went over Uncle’s Elbow Ridge.

Is That Allowed Pass (E7)
  Opened when Uncle’s bone 2 went over the Sitting-Down Hills.

Saraa’s Shortcut (I6)
  Opened when Saraa’s flick sent Uncle’s bone 2 over Grandmother’s Victory Highlands.

The Kneaded Mountains (D2)
  Kneaded up by the cat, whom Uncle let in.

Grandmother’s Victory Highlands (I6)
  Raised when Grandmother danced before the game had begun.

Uncle’s Elbow Ridge (B3)
  Raised when Uncle leaned on one elbow to give advice.

Mount Saraa’s Knee (C5)
  Raised when Saraa knelt on the felt for a better look.

The Sitting-Down Hills (F7)
  Raised when Little Bat sat down all at once.

Little Bat’s Empty Bowl (E6)
  Little Bat put the tea down here, where it would be safe.

The Immovable Cat (C3)
  Uncle let the cat in. It has not recognized any border since.

Grandmother’s Other Slipper (C7)
  Kicked off by Grandmother, who is still looking for it.

The Unfinished Scarf (I3)
  Dropped by Grandmother in the middle of a row.
