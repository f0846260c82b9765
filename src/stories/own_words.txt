The Country on the Rug, seed 17

1. Mum’s Eviction (F3)
  Flicked by Mum from F1; over Gently Mum Pass; off Cape Spectacles; struck by bone 3 at Lower Oops; at rest as goats.

2. Dad’s Demonstration (E5)
  Flicked by Dad from A6; over Great Cat Pass; off the hem; over Dad’s Leap; camels, marooned.

3. Priya’s Practice Go (F6)
  Flicked by Priya from A5; over Lesser Cat Pass; into bone 1 at Lower Oops; at rest as sheep.

4. Mum’s Scenic Route (I2)
  Flicked by Mum from J4; off the Yoga Alps; off the hem; off the Bear & <Friends>; at rest as horses.

5. Dad’s Wild Flick (F5)
  Flicked by Dad from J8; through the air; into the tea; camels, marooned.

The Sea of Dad’s Regret (F5)
  Tea, until Dad flicked bone 5. It maroons 2 herds of camels.

Lower Oops (D5)
  Founded when Priya’s bone 3 hit Mum’s bone 1.

Gently Mum Pass (D2)
  Opened when Mum’s bone 1 went over Remote Heights.

Great Cat Pass (B6)
  Opened when Dad’s bone 2 went over the Kneaded Mountains.

Dad’s Leap (E7)
  Opened when Dad’s bone 2 went over Priya’s Elbow Ridge.

Lesser Cat Pass (B5)
  Opened when Priya’s bone 3 went over the Kneaded Mountains.

The Kneaded Mountains (B6)
  Kneaded up by the cat, whom Dad let in.

The Yoga Alps (I5)
  Raised when Mum tried a headstand.

Remote Heights (C2)
  Raised when Dad looked for the remote.

Priya’s Elbow Ridge (E7)
  Raised when Priya leaned on one elbow to give advice.

Priya’s Empty Bowl (G4)
  Priya put the tea down here, where it would be safe.

The Great Cat (B4)
  Dad let the cat in. It has not recognized any border since.

Cape Spectacles (C6)
  Left here when Dad put his glasses down.

The Bear & <Friends> (H2)
  Left here when Priya said she’d tidy up later!
