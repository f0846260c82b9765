The Country on the Rug, seed 7

1. Mum’s Demonstration (E8)
  Flicked by Mum from A8; over Great Cat Pass; off the Low Battery; off the Sitting-Down Hills; at rest as goats.

2. Dad’s Scenic Route (G2)
  Flicked by Dad from I9; off the hem; over Dad’s Shortcut; struck by bone 3 at Lower Pardon; at rest as sheep.

3. Priya’s So-Called Accident (H3)
  Flicked by Priya from J3; off the hem; into bone 2 at Lower Pardon; at rest as goats.

4. Mum’s Last Turn Ever (F4)
  Flicked by Mum from J6; through the air; into the tea; camels, marooned.

The Lukewarm Sea (F4)
  Tea, until Mum flicked bone 4. It maroons 1 herd of camels.

Lower Pardon (H2)
  Founded when Priya’s bone 3 hit Dad’s bone 2.

Great Cat Pass (C7)
  Opened when Mum’s bone 1 went over the High Purrenees.

Dad’s Shortcut (I3)
  Opened when Dad’s bone 2 went over the Nothing-Under-There Range.

The High Purrenees (C7)
  Kneaded up by the cat, whom Priya let in.

The Nothing-Under-There Range (I3)
  Raised when Mum swept something under the rug.

The Sitting-Down Hills (E7)
  Raised when Dad sat down all at once.

The Straightened Mountains (C2)
  Raised when Priya tried to pull the rug flat.

The Source of the Tea (G3)
  Priya put the tea down here, where it would be safe.

The Immovable Cat (C5)
  Priya let the cat in. It has not recognized any border since.

Cape Spectacles (C3)
  Left here when Dad put his glasses down.

Overdue Point (H7)
  Left here when Mum lost her place.

The Low Battery (D8)
  Left here when Priya left it charging.
