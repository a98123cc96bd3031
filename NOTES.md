# Notes

## Open questions
- The spec rejects an arrival that nothing sends. It doesn't say what becomes of a ball that goes
  back in time when no arrival was declared for it. Here that's a contradiction too, since the ball
  would have been seen and wasn't.
- The spec doesn't say which day a contradiction belongs to. Here it's the day of the arrival, made
  or missed, since that's the first day on which the history is wrong.
- The spec doesn't say whether a ball may send itself, in a loop that nobody threw. Each arrival of
  such a loop matches one departure, so here it counts, and some yards need it.

## Rules that must always hold
1. I win exactly when the catcher gets the ball in a history that agrees with itself.
2. A history agrees with itself only if each arrival from the future matches exactly one departure
   in day, hoop and direction, and each departure matches exactly one arrival.
3. When my history is rejected, I'm told a real contradiction, and there's no earlier one.
4. Every yard can be won, by the solution that the game shows me.
5. Copies that meet knock each other aside. None passes through another, or merges with it.
6. I can't place more deflectors than the yard gives me, and a move that's refused changes nothing.
