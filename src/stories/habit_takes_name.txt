The Country on the Rug, seed 2

1. Mum’s Practice Go (I2)
  Flicked by Mum from I1; off Lower Sorry; over Mum’s Shortcut; off the hem; at rest as sheep.

2. Dad’s Practice Go (F1)
  Flicked by Dad from J6; over Lesser Cat Pass; off Great Cat Pass; struck by bone 3 at Lower Sorry No. 2; at rest as camels.

3. Priya’s So-Called Accident (H8)
  Flicked by Priya from D8; into bone 2 at Lower Sorry No. 2; off the High Purrenees; at rest as horses.

4. Mum’s Eviction (F3)
  Flicked by Mum from A2; off the hem; struck by bone 5 at Much Arguing; camels, marooned.

5. Dad’s Second Attempt (C1)
  Flicked by Dad from E1; into bone 4 at Much Arguing; at rest as horses.

6. Priya’s Wild Flick (D5)
  Flicked by Priya from A4; through the air; into the tea; camels, marooned.

The Sea of Priya’s Regret (D5)
  Tea, until Priya flicked bone 6. It maroons 2 herds of camels.

Lower Sorry No. 2 (G5)
  Founded when Priya’s bone 3 hit Dad’s bone 2.

Much Arguing (D2)
  Founded when Dad’s bone 5 hit Mum’s bone 4.

Mum’s Shortcut (I3)
  Opened when Mum’s bone 1 went over the Bad Knee Range.

Lesser Cat Pass (I6)
  Opened when Dad’s bone 2 went over the High Purrenees.

The High Purrenees (I6)
  Kneaded up by the cat, whom Priya let in.

Great Cat Pass (G7)
  Raised when Mum chased the cat.

Sierra Elbow (C7)
  Raised when Dad leaned on one elbow to give advice.

The Bad Knee Range (I3)
  Raised when Priya knelt on the felt for a better look.

The Source of the Tea (E6)
  Priya put the tea down here, where it would be safe.

The Immovable Cat (H5)
  Priya let the cat in. It has not recognized any border since.

Lower Sorry (G3)
  Left here when Dad dropped Ted.

Priya’s Other Slipper (F2)
  Kicked off by Priya, who is still looking for it.
