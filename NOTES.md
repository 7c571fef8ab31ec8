# Notes

## Open questions about the spec
- **How is distance measured?** The spec says "distance across the grid". Here a voice takes one
  beat for each step along a row or a column, so that a player can count it on the map. Land and
  reeds don't slow it or turn it aside.
- **When does a mooring "mend" a voice?** Here it does if, with the other boats left as they are,
  some starting beat there puts that voice in harmony with every other moored voice, for every
  listener. It doesn't promise that there's room for the boats that are still ashore, or that two
  other voices aren't on the same phrase.

## Rules that must always hold
1. I win exactly when every boat is moored and every listener hears the voices a whole number of
   phrases apart, with no two on the same phrase. Any such arrangement counts.
2. What I'm told a listener hears is the starting beat plus the distance, counted around the tune,
   so a full song's delay counts as none.
3. The shading never misleads me: every shaded mooring can mend the voice, and every mooring that
   can mend it is shaded.
4. Boats lie only on open water, one to a mooring, and start on a beat of the tune.
5. A move changes only the boat that I named, and one that's refused changes nothing.
6. Every lake can be won.
7. Nothing that I type crashes the game.
