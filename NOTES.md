# Notes

## Open questions
- The brief doesn't say how camels come to be in the sea. Here the wild flick is the last of the
  game, and the tea rolls every bone that it reaches over to camel, starting with the wild one.
- The brief gives no limit on bones or players, so there is none. The rug grows longer to hold them.

## Rules that must always hold
1. I can follow any road with a finger, bounce by bounce, from the flick to the herd.
2. There are exactly as many herds as bones, each where its bone lies and of the animal it shows.
3. Every landmark has a cause in the game, and the map tells me what it was.
4. Everyone in my family is blamed for something.
5. I can read every name: none is covered, cut off or lost in the pattern.
6. One wild flick upsets the tea, and there are camels marooned in the sea that it leaves.
7. The same seed, family and number of bones give me the same map.
