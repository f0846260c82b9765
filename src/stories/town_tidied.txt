The Country on the Rug, seed 3

1. Mum’s Demonstration (F3)
  Flicked by Mum from H8; over Mum’s Shortcut; off the High Purrenees; struck by bone 3 at Lower Sorry; off Priya’s Improvements; struck by bone 5 at the Hague; at rest as camels.

2. Dad’s Demonstration (J1)
  Flicked by Dad from E1; over Great Cat Pass; off the hem; at rest as goats.

3. Priya’s Practice Go (I8)
  Flicked by Priya from J5; into bone 1 at Lower Sorry; off the hem; at rest as sheep.

4. Mum’s Second Attempt (A5)
  Flicked by Mum from A3; off the Great Tangle; at rest as horses.

5. Dad’s So-Called Accident (G3)
  Flicked by Dad from D8; into bone 1 at the Hague; off the High Purrenees; at rest as horses.

6. Priya’s Wild Flick (F5)
  Flicked by Priya from B8; through the air; into the tea; camels, marooned.

The Lukewarm Sea (F5)
  Tea, until Priya flicked bone 6. It maroons 1 herd of camels.

Lower Sorry (I7)
  Founded when Priya’s bone 3 hit Mum’s bone 1.

The Hague (H5)
  Founded when Dad’s bone 5 hit Mum’s bone 1.

Mum’s Shortcut (H7)
  Opened when Mum’s bone 1 went over Priya’s Improvements.

Great Cat Pass (I4)
  Opened when Dad’s bone 2 went over the High Purrenees.

The High Purrenees (I4)
  Kneaded up by the cat, whom Dad let in.

The Bad Knee Range (B7)
  Raised when Mum knelt on the felt for a better look.

Dad’s Hidden Crumb Hills (F2)
  Raised when Dad swept something under the rug.

Priya’s Improvements (H7)
  Raised when Priya tried to pull the rug flat.

Dad’s Empty Bowl (F6)
  Dad put the tea down here, where it would be safe.

The Great Cat (I3)
  Dad let the cat in. It has not recognized any border since.

The Great Tangle (C3)
  Dropped by Priya in the middle of a row.

Priya’s Other Slipper (C5)
  Kicked off by Priya, who is still looking for it.
