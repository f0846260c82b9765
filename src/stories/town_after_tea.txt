The Country on the Rug, seed 6

1. Priya’s Overshoot (A8)
  Flicked by Priya from A4; over Meant-to-Do-That Gap; off the hem; at rest as goats.

2. Mum’s Demonstration (F7)
  Flicked by Mum from I8; over Is That Allowed Pass; struck by bone 3 at Much Arguing; over Too Hard Pass; struck by bone 4 at Lower Pardon; at rest as sheep.

3. Dad’s So-Called Accident (G3)
  Flicked by Dad from J7; off Sierra Elbow; into bone 2 at Much Arguing; off the hem; struck by bone 5 at Much Wenlock; off Port I’d Only Just Poured That; at rest as horses.

4. Priya’s Apology to Biscuit (G6)
  Flicked by Priya from E1; off Sovereign Territory of Biscuit; into bone 2 at Lower Pardon; camels, marooned.

5. Mum’s Second Attempt (E5)
  Flicked by Mum from G1; into bone 3 at Much Wenlock; camels, marooned.

6. Dad’s Wild Flick (F5)
  Flicked by Dad from G8; through the air; into the tea; camels, marooned.

The Sea of Dad’s Regret (F5)
  Tea, until Dad flicked bone 6. It maroons 3 herds of camels.

Much Arguing (J6)
  Founded when Dad’s bone 3 hit Mum’s bone 2.

Lower Pardon (F6)
  Founded when Priya’s bone 4 hit Mum’s bone 2.

Much Wenlock (G3)
  Founded when Mum’s bone 5 hit Dad’s bone 3.

Meant-to-Do-That Gap (D7)
  Opened when Priya’s bone 1 went over the Yoga Alps.

Is That Allowed Pass (I7)
  Opened when Mum’s bone 2 went over Sierra Elbow.

Too Hard Pass (I5)
  Opened when Dad’s flick sent Mum’s bone 2 over the Sitting-Down Hills.

Mount Biscuit (D3)
  Dug up by Biscuit, whom Priya let in.

The Yoga Alps (D7)
  Raised when Mum tried a headstand.

The Sitting-Down Hills (I5)
  Raised when Dad sat down all at once.

Sierra Elbow (I7)
  Raised when Priya leaned on one elbow to give advice.

Port I’d Only Just Poured That (G4)
  Mum put the tea down here, where it would be safe.

Sovereign Territory of Biscuit (C4)
  Priya let in Biscuit the dog, who has not recognized any border since.

The Dumpling Uplands (C5)
  Set down by Dad, just for a moment.

Priya’s Impenetrable Wool (H2)
  Dropped by Priya in the middle of a row.
