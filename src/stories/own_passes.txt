The Country on the Rug, seed 11794

1. Mum’s Demonstration (I14)
  Flicked by Mum from J10; over Gently Mum Pass; off the Lost Slipper of Mum; struck by bone 3 at Lower Sorry; off the hem; at rest as goats.

2. Dad’s Scenic Route (D1)
  Flicked by Dad from I1; over Great Cat Pass; off the hem; struck by bone 4 at Dad’s Grievance; off the hem; at rest as sheep.

3. Priya’s Scenic Route (G6)
  Flicked by Priya from G14; into bone 1 at Lower Sorry; off the hem; struck by bone 6 at Priya’s Grievance; struck by bone 7 at Dad-upon-Priya; off the Seat of Gran; struck by bone 10 at Not My Fault; struck by bone 11 at Priya’s Grievance-under-Tea; at rest as horses.

4. Gran’s Demonstration (C4)
  Flicked by Gran from A2; into bone 2 at Dad’s Grievance; struck by bone 5 at You Jogged Me; off the Straightened Mountains; at rest as sheep.

5. Jo’s Eviction (C8)
  Flicked by Jo from A1; into bone 4 at You Jogged Me; off the hem; struck by bone 9 at Fort Jo Saw That; struck by bone 13 at Great Clack; camels, marooned.

6. Mum’s Second Attempt (G12)
  Flicked by Mum from J11; into bone 3 at Priya’s Grievance; at rest as horses.

7. Dad’s Eviction (F9)
  Flicked by Dad from J9; into bone 3 at Dad-upon-Priya; struck by bone 8 at Much Arguing; camels, marooned.

8. Priya’s Eviction (G4)
  Flicked by Priya from J5; into bone 7 at Much Arguing; off Dad’s Elbow Ridge; off the hem; struck by bone 12 at Fort Priya Saw That; at rest as goats.

9. Gran’s Second Attempt (C7)
  Flicked by Gran from A4; into bone 5 at Fort Jo Saw That; over Mind Out Saddle; at rest as goats.

10. Jo’s So-Called Accident (F11)
  Flicked by Jo from J7; off the Seat of Gran; into bone 3 at Not My Fault; at rest as horses.

11. Mum’s Third Attempt (E5)
  Flicked by Mum from F14; into bone 3 at Priya’s Grievance-under-Tea; at rest as sheep.

12. Dad’s So-Called Accident (H4)
  Flicked by Dad from J4; into bone 8 at Fort Priya Saw That; struck by bone 15 at Upper Sorry; at rest as horses.

13. Priya’s Revenge (A9)
  Flicked by Priya from A7; into bone 5 at Great Clack; at rest as sheep.

14. Gran’s Third Attempt (D12)
  Flicked by Gran from B14; off the Unfinished Scarf; off the hem; at rest as camels.

15. Jo’s Third Attempt (E1)
  Flicked by Jo from H1; into bone 12 at Upper Sorry; at rest as camels.

16. Mum’s Last Turn Ever (E8)
  Flicked by Mum from A4; through the air; into the tea; camels, marooned.

The Sea of Oh, Mum (E8)
  Tea, until Mum flicked bone 16. It maroons 3 herds of camels.

Lower Sorry (I13)
  Founded when Priya’s bone 3 hit Mum’s bone 1.

Dad’s Grievance (B2)
  Founded when Gran’s bone 4 hit Dad’s bone 2.

You Jogged Me (B4)
  Founded when Jo’s bone 5 hit Gran’s bone 4.

Priya’s Grievance (I11)
  Founded when Mum’s bone 6 hit Priya’s bone 3.

Dad-upon-Priya (J8)
  Founded when Dad’s bone 7 hit Priya’s bone 3.

Much Arguing (I6)
  Founded when Priya’s bone 8 hit Dad’s bone 7.

Fort Jo Saw That (B6)
  Founded when Gran’s bone 9 hit Jo’s bone 5.

Not My Fault (H9)
  Founded when Jo’s bone 10 hit Priya’s bone 3.

Priya’s Grievance-under-Tea (F7)
  Founded when Mum’s bone 11 hit Priya’s bone 3.

Fort Priya Saw That (J3)
  Founded when Dad’s bone 12 hit Priya’s bone 8.

Great Clack (A8)
  Founded when Priya’s bone 13 hit Jo’s bone 5.

Upper Sorry (G1)
  Founded when Jo’s bone 15 hit Dad’s bone 12.

Gently Mum Pass (H10)
  Opened when Mum’s bone 1 went over Mount Mum’s Knee.

Great Cat Pass (F3)
  Opened when Dad’s bone 2 went over the Kneaded Mountains.

Mind Out Saddle (B6)
  Opened when Gran’s bone 9 went over the Straightened Mountains.

The Kneaded Mountains (F2)
  Kneaded up by the cat, whom Gran let in.

Mount Mum’s Knee (H10)
  Raised when Mum knelt on the felt for a better look.

Dad’s Elbow Ridge (H5)
  Raised when Dad leaned on one elbow to give advice.

Priya’s Hidden Crumb Hills (C10)
  Raised when Priya swept something under the rug.

The Seat of Gran (H7)
  Raised when Gran sat down all at once.

The Straightened Mountains (B6)
  Raised when Jo tried to pull the rug flat.

Jo’s Empty Bowl (D7)
  Jo put the tea down here, where it would be safe.

Sovereign Territory of the Cat (F4)
  Gran let the cat in. It has not recognized any border since.

The Lost Slipper of Mum (F12)
  Kicked off by Mum, who is still looking for it.

The Unfinished Scarf (C12)
  Dropped by Jo in the middle of a row.

Dad’s Supper Plateau (D3)
  Set down by Dad, just for a moment.
