The Country on the Rug, seed 257

1. Mum’s Demonstration (E5)
  Flicked by Mum from B8; over Great Cat Pass; struck by bone 3 at Lower Sorry; into bone 2 at Дархан; camels, marooned.

2. Dad’s Eviction (E3)
  Flicked by Dad from C1; over Is That Allowed Pass; off the hem; struck by bone 1 at Дархан; at rest as horses.

3. Priya’s Demonstration (C1)
  Flicked by Priya from A6; into bone 1 at Lower Sorry; struck by bone 4 at Priya’s Grievance; at rest as goats.

4. Mum’s Revenge (A4)
  Flicked by Mum from A2; into bone 3 at Priya’s Grievance; at rest as sheep.

5. Dad’s Second Attempt (F8)
  Flicked by Dad from J6; over Dad’s Leap; off Mum’s Empty Bowl; at rest as camels.

6. Priya’s Wild Flick (F5)
  Flicked by Priya from F1; through the air; into the tea; camels, marooned.

The Sea of Priya’s Regret (F5)
  Tea, until Priya flicked bone 6. It maroons 2 herds of camels.

Дархан (D4)
  Founded when Priya’s flick sent Mum’s bone 1 into Dad’s bone 2.

Lower Sorry (C4)
  Founded when Priya’s bone 3 hit Mum’s bone 1.

Priya’s Grievance (A2)
  Founded when Mum’s bone 4 hit Priya’s bone 3.

Great Cat Pass (C7)
  Opened when Mum’s bone 1 went over the Clawback Range.

Is That Allowed Pass (F2)
  Opened when Dad’s bone 2 went over Mount Priya’s Knee.

Dad’s Leap (I6)
  Opened when Dad’s bone 5 went over Sierra Elbow.

The Clawback Range (C7)
  Kneaded up by the cat, whom Mum let in.

The Sitting-Down Hills (I3)
  Raised when Mum sat down all at once.

Sierra Elbow (I6)
  Raised when Dad leaned on one elbow to give advice.

Mount Priya’s Knee (F2)
  Raised when Priya knelt on the felt for a better look.

Mum’s Empty Bowl (G6)
  Mum put the tea down here, where it would be safe.

Sovereign Territory of the Cat (C6)
  Mum let the cat in. It has not recognized any border since.

The Lost Slipper of Mum (D3)
  Kicked off by Mum, who is still looking for it.

Priya’s Impenetrable Wool (B4)
  Dropped by Priya in the middle of a row.
