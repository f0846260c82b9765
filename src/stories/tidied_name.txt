The Country on the Rug, seed 1

1. Great-Great-Grandmother Энхтуяа the Wise’s “Watch This” (F5)
  Flicked by Great-Great-Grandmother Энхтуяа the Wise from F8; through the air; into the tea; camels, marooned.

The Gulf of Fetch a Cloth (F5)
  Tea, until Great-Great-Grandmother Энхтуяа the Wise flicked bone 1. It maroons 1 herd of camels.

The High Purrenees (C5)
  Kneaded up by the cat, whom Great-Great-Grandmother Энхтуяа the Wise let in.

Great-Great-Grandmother Энхтуяа the Wise’s Victory Highlands (D2)
  Raised when Great-Great-Grandmother Энхтуяа the Wise danced before the game had begun.

Great-Great-Grandmother Энхтуяа the Wise’s Hidden Crumb Hills (I4)
  Raised when Great-Great-Grandmother Энхтуяа the Wise swept something under the rug.

Great-Great-Grandmother Энхтуяа the Wise’s Elbow Ridge (H2)
  Raised when Great-Great-Grandmother Энхтуяа the Wise leaned on one elbow to give advice.

Port I’d Only Just Poured That (E4)
  Great-Great-Grandmother Энхтуяа the Wise put the tea down here, where it would be safe.

The Immovable Cat (C7)
  Great-Great-Grandmother Энхтуяа the Wise let the cat in. It has not recognized any border since.

The Dumpling Uplands (B2)
  Set down by Great-Great-Grandmother Энхтуяа the Wise, just for a moment.

Great-Great-Grandmother Энхтуяа the Wise’s Other Slipper (I7)
  Kicked off by Great-Great-Grandmother Энхтуяа the Wise, who is still looking for it.
