The Country on the Rug, seed 177

1. Dad’s Practice Go (J7)
  Flicked by Dad from H1; over Dad’s Shortcut; off the hem; at rest as goats.

2. Priya’s Apology to The Beast (H5)
  Flicked by Priya from A4; off the Nothing-Under-There Range; off Overdue Point; over Is That Allowed Pass; off Sovereign Territory of The Beast; struck by bone 3 at Lower Sorry; at rest as sheep.

3. Mum’s So-Called Accident (E2)
  Flicked by Mum from D8; over Great The Beast Pass; into bone 2 at Lower Sorry; at rest as sheep.

4. Dad’s Second Attempt (G8)
  Flicked by Dad from J5; over Dad’s Leap; at rest as horses.

5. Priya’s Last Turn Ever (F4)
  Flicked by Priya from J3; through the air; into the tea; camels, marooned.

The Sea of Priya’s Regret (F4)
  Tea, until Priya flicked bone 5. It maroons 1 herd of camels.

Lower Sorry (E5)
  Founded when Mum’s bone 3 hit Priya’s bone 2.

Dad’s Shortcut (G2)
  Opened when Dad’s bone 1 went over the Straightened Mountains.

Is That Allowed Pass (C4)
  Opened when Priya’s bone 2 went over the Nothing-Under-There Range.

Great The Beast Pass (D7)
  Opened when Mum’s bone 3 went over Mount The Beast.

Dad’s Leap (I4)
  Opened when Dad’s bone 4 went over the Snoring Hills.

Mount The Beast (E7)
  Dug up by The Beast, whom Dad let in.

The Nothing-Under-There Range (C4)
  Raised when Mum swept something under the rug.

The Snoring Hills (I4)
  Raised when Dad was only resting his eyes.

The Straightened Mountains (H2)
  Raised when Priya tried to pull the rug flat.

Port I’d Only Just Poured That (F3)
  Dad put the tea down here, where it would be safe.

Sovereign Territory of The Beast (C6)
  Dad let in The Beast the rabbit, who has not recognized any border since.

Overdue Point (C3)
  Left here when Mum lost her place.

The Great Tangle (I7)
  Dropped by Mum in the middle of a row.
