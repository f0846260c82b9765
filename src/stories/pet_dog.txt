The Country on the Rug, seed 116

1. Mum’s Eviction (B6)
  Flicked by Mum from A3; over Great Biscuit Pass; off the hem; struck by bone 3 at Lower Pardon; off the hem; at rest as goats.

2. Dad’s Practice Go (D7)
  Flicked by Dad from E1; over Gently Dad Pass; at rest as sheep.

3. Priya’s Apology to Biscuit (B5)
  Flicked by Priya from C8; into bone 1 at Lower Pardon; off Sovereign Territory of Biscuit; at rest as horses.

4. Mum’s Second Attempt (A4)
  Flicked by Mum from F1; over Lesser Biscuit Pass; off Dad’s Impenetrable Wool; at rest as sheep.

5. Dad’s Last Turn Ever (F5)
  Flicked by Dad from H8; through the air; into the tea; camels, marooned.

The Sea of Oh, Dad (F5)
  Tea, until Dad flicked bone 5. It maroons 1 herd of camels.

Lower Pardon (B7)
  Founded when Priya’s bone 3 hit Mum’s bone 1.

Great Biscuit Pass (C5)
  Opened when Mum’s bone 1 went over Mount Biscuit.

Gently Dad Pass (D2)
  Opened when Dad’s bone 2 went over the Mum Sat Here Massif.

Lesser Biscuit Pass (C4)
  Opened when Mum’s bone 4 went over Mount Biscuit.

Mount Biscuit (C5)
  Dug up by Biscuit, whom Priya let in.

The Mum Sat Here Massif (D2)
  Raised when Mum sat down all at once.

Dad’s Improvements (I6)
  Raised when Dad tried to pull the rug flat.

The Premature Celebrations (E7)
  Raised when Priya danced before the game had begun.

Dad’s Empty Bowl (G4)
  Dad put the tea down here, where it would be safe.

Sovereign Territory of Biscuit (C6)
  Priya let in Biscuit the dog, who has not recognized any border since.

Dad’s Impenetrable Wool (B3)
  Dropped by Dad in the middle of a row.

The Lost Slipper of Mum (I2)
  Kicked off by Mum, who is still looking for it.
