The Country on the Rug, seed 3

1. Saraa’s “Watch This” (F5)
  Flicked by Saraa from J5; through the air; into the tea; camels, marooned.

The Sea of It Was Already Wobbling (F5)
  Tea, until Saraa flicked bone 1. It maroons 1 herd of camels.

Mount Муур (I4)
  Kneaded up by Муур, whom Little Bat let in.

Mount Grandmother’s Knee (B7)
  Raised when Grandmother knelt on the felt for a better look.

The Nothing-Under-There Range (F2)
  Raised when Uncle swept something under the rug.

Saraa’s Improvements (H7)
  Raised when Saraa tried to pull the rug flat.

The Somersaults (D7)
  Raised when Little Bat showed everyone a somersault.

Saraa’s Empty Bowl (F6)
  Saraa put the tea down here, where it would be safe.

Sovereign Territory of Муур (I3)
  Little Bat let in Муур the cat, who has not recognized any border since.

Saraa’s Impenetrable Wool (C3)
  Dropped by Saraa in the middle of a row.

Little Bat’s Other Slipper (C5)
  Kicked off by Little Bat, who is still looking for it.
