The Country on the Rug, seed 1

1. Mum’s Demonstration (A7)
  Flicked by Mum from E1; over Great Cat Pass; struck by bone 4 at Self-Inflicted; at rest as goats.

2. Jo’s Overshoot (D7)
  Flicked by Jo from I1; over Jo’s Leap; struck by bone 3 at Upper Sorry; off the hem; struck by bone 5 at Lower Sorry; at rest as sheep.

3. Jo’s So-Called Accident (I2)
  Flicked by Jo from J4; over Meant-to-Do-That Gap; into bone 2 at Upper Sorry; off the hem; at rest as horses.

4. Mum’s Second Attempt (B8)
  Flicked by Mum from F1; off the Source of the Tea; off Jo’s Victory Highlands; over Lesser Cat Pass; into bone 1 at Self-Inflicted; at rest as sheep.

5. Jo’s Second Attempt (H5)
  Flicked by Jo from I8; into bone 2 at Lower Sorry; off Cape Slipper; off the hem; struck by bone 6 at Great Clack; at rest as camels.

6. Jo’s Revenge (I8)
  Flicked by Jo from J6; into bone 5 at Great Clack; at rest as horses.

7. Mum’s Last Turn Ever (F5)
  Flicked by Mum from F8; through the air; into the tea; camels, marooned.

The Lukewarm Sea (F5)
  Tea, until Mum flicked bone 7. It maroons 1 herd of camels.

Upper Sorry (H4)
  Founded when Jo’s bone 3 hit Jo’s bone 2.

Self-Inflicted (B6)
  Founded when Mum’s bone 4 hit Mum’s bone 1.

Lower Sorry (I8)
  Founded when Jo’s bone 5 hit Jo’s bone 2.

Great Clack (J6)
  Founded when Jo’s bone 6 hit Jo’s bone 5.

Great Cat Pass (B5)
  Opened when Mum’s bone 1 went over the High Purrenees.

Jo’s Leap (H2)
  Opened when Jo’s bone 2 went over Sierra Elbow.

Meant-to-Do-That Gap (I4)
  Opened when Jo’s bone 3 went over the Nothing-Under-There Range.

Lesser Cat Pass (C5)
  Opened when Mum’s bone 4 went over the High Purrenees.

The High Purrenees (C5)
  Kneaded up by the cat, whom Jo let in.

Jo’s Victory Highlands (D2)
  Raised when Jo danced before the game had begun.

The Nothing-Under-There Range (I4)
  Raised when Mum swept something under the rug.

Sierra Elbow (H2)
  Raised when Jo leaned on one elbow to give advice.

The Source of the Tea (E4)
  Mum put the tea down here, where it would be safe.

Sovereign Territory of the Cat (C7)
  Jo let the cat in. It has not recognized any border since.

Jo’s Supper Plateau (B2)
  Set down by Jo, just for a moment.

Cape Slipper (I7)
  Kicked off by Mum, who is still looking for it.
