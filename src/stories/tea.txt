The Country on the Rug, seed 6

1. Priya’s Overshoot (A8)
  Flicked by Priya from A4; over Priya’s Leap; off the hem; at rest as goats.

2. Mum’s Demonstration (F7)
  Flicked by Mum from I8; over Mind Out Saddle; struck by bone 3 at Dad-upon-Mum; over Too Hard Pass; struck by bone 4 at Lower Pardon; at rest as sheep.

3. Dad’s Overshoot (G3)
  Flicked by Dad from J7; off Priya’s Elbow Ridge; into bone 2 at Dad-upon-Mum; off the hem; at rest as horses.

4. Priya’s Apology to the Cat (G6)
  Flicked by Priya from E1; off Sovereign Territory of the Cat; into bone 2 at Lower Pardon; camels, marooned.

5. Mum’s Wild Flick (F5)
  Flicked by Mum from G8; through the air; into the tea; camels, marooned.

The Sea of Mum’s Regret (F5)
  Tea, until Mum flicked bone 5. It maroons 2 herds of camels.

Dad-upon-Mum (J6)
  Founded when Dad’s bone 3 hit Mum’s bone 2.

Lower Pardon (F6)
  Founded when Priya’s bone 4 hit Mum’s bone 2.

Priya’s Leap (D7)
  Opened when Priya’s bone 1 went over Mount Mum’s Knee.

Mind Out Saddle (I7)
  Opened when Mum’s bone 2 went over Priya’s Elbow Ridge.

Too Hard Pass (I5)
  Opened when Dad’s flick sent Mum’s bone 2 over the Dad Sat Here Massif.

The Clawback Range (D3)
  Kneaded up by the cat, whom Mum let in.

Mount Mum’s Knee (D7)
  Raised when Mum knelt on the felt for a better look.

The Dad Sat Here Massif (I5)
  Raised when Dad sat down all at once.

Priya’s Elbow Ridge (I7)
  Raised when Priya leaned on one elbow to give advice.

Port I’d Only Just Poured That (G4)
  Mum put the tea down here, where it would be safe.

Sovereign Territory of the Cat (C4)
  Mum let the cat in. It has not recognized any border since.

The Five-Second Dumplings (C5)
  Set down by Dad, just for a moment.

Priya’s Impenetrable Wool (H2)
  Dropped by Priya in the middle of a row.
