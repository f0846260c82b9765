The Country on the Rug, seed 132

1. Mum’s Eviction (G2)
  Flicked by Mum from J6; over Is That Allowed Pass; off Cape Slipper; struck by bone 3 at You Jogged Me; struck by bone 3 at Ashby-de-la-Zouch; camels, marooned.

2. Dad’s Scenic Route (E5)
  Flicked by Dad from A7; over Too Hard Pass; off the Dumpling Uplands; struck by bone 5 at Nobody Saw; camels, marooned.

3. Priya’s Practice Go (H2)
  Flicked by Priya from H1; off the hem; into bone 1 at You Jogged Me; struck by bone 4 at Lower Sorry-under-Tea; into bone 1 at Ashby-de-la-Zouch; at rest as sheep.

4. Mum’s So-Called Accident (J5)
  Flicked by Mum from E8; over Mum’s Leap; into bone 3 at Lower Sorry-under-Tea; at rest as sheep.

5. Dad’s Second Attempt (E1)
  Flicked by Dad from A3; over Great Cat Pass; into bone 2 at Nobody Saw; at rest as horses.

6. Priya’s “Watch This” (G4)
  Flicked by Priya from A2; through the air; into the tea; camels, marooned.

The Sea of Oh, Priya (G4)
  Tea, until Priya flicked bone 6. It maroons 3 herds of camels.

You Jogged Me (H4)
  Founded when Priya’s bone 3 hit Mum’s bone 1.

Ashby-de-la-Zouch (H3)
  Founded when Mum’s flick sent Priya’s bone 3 into Mum’s bone 1.

Lower Sorry-under-Tea (H4)
  Founded when Mum’s bone 4 hit Priya’s bone 3.

Nobody Saw (D3)
  Founded when Dad’s bone 5 hit Dad’s bone 2.

Is That Allowed Pass (I7)
  Opened when Mum’s bone 1 went over the Bad Knee Range.

Too Hard Pass (B6)
  Opened when Dad’s bone 2 went over Mum’s Hidden Crumb Hills.

Mum’s Leap (F7)
  Opened when Mum’s bone 4 went over the Elbows of Dad.

Great Cat Pass (C3)
  Opened when Dad’s bone 5 went over the Clawback Range.

The Clawback Range (C3)
  Kneaded up by the cat, whom Priya let in.

Mum’s Hidden Crumb Hills (B6)
  Raised when Mum swept something under the rug.

The Elbows of Dad (F7)
  Raised when Dad leaned on one elbow to give advice.

The Bad Knee Range (I6)
  Raised when Priya knelt on the felt for a better look.

Port I’d Only Just Poured That (E3)
  Dad put the tea down here, where it would be safe.

The Immovable Cat (C5)
  Priya let the cat in. It has not recognized any border since.

The Dumpling Uplands (C7)
  Set down by Mum, just for a moment.

Cape Slipper (H7)
  Kicked off by Priya, who is still looking for it.
