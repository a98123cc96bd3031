# Notes

## Open questions
- The spec rejects an arrival that nothing sends. It doesn't say what becomes of a ball that goes
  back in time when no arrival was declared for it. Here that's a contradiction too, since the ball
  would have been seen and wasn't.
- The spec doesn't say which day a contradiction belongs to. Here it's the day of the arrival, made
  or missed, since that's the first day on which the history is wrong.
- The spec doesn't say whether a ball may send itself, in a loop that nobody threw. Each arrival of
  such a loop matches one departure, so here it counts, and some yards need it.
- Should a ball meet another on the day that it's thrown or comes out of a hoop? Here it doesn't. In
  yard 1, after `throw 12 east` and `declare 14 X west`, one goes into X as another comes out of it
  head on, and neither is knocked. The spec's "copies that meet" could be read to cover that.
- Should time end with the calendar? Here a ball that's sent to before day 1 is a contradiction, and
  one that's sent past day 28, or is still rolling then, is lost without a line in the diary. So the
  solution of yard 10 still wins with `declare 22 X west`, but the same loop a day later is
  rejected. The days could be played on into March.
- Should the diary tell a knock apart from the deflector or post that it happens on? Here it gives
  the heading after both. In yard 6, after `throw 12 west` and `declare 14 X west`, a ball that's
  rolling west "is knocked west at b2". It could say "knocked north, and deflected west".

## Rules that must always hold
1. I win exactly when the catcher gets the ball in a history that agrees with itself.
2. A history agrees with itself only if each arrival from the future matches exactly one departure
   in day, hoop and direction, and each departure matches exactly one arrival.
3. When my history is rejected, I'm told a real contradiction, and there's no earlier one.
4. Every yard can be won, by the solution that the game shows me, whatever I've tried before.
5. Rolling copies that meet knock each other aside. None passes through another, or merges with it.
6. I can't place more deflectors than the yard gives me, and a move that's refused changes nothing.

## Other rules
- The calendar has 28 days. The catcher is only there on the 9th, and on other days that square is
  rolled over like grass. The player throws once, on the 12th, 13th or 14th.
- A ball rolls one square a day. A deflector turns it as a mirror would, and a post reverses it.
  Water, the edge of the yard and the thrower's square stop it.
- A ball comes out of the hoop that it went into, with the same heading. Only arrivals from the
  future are declared, and a ball that's sent forward comes out by itself.
- Balls meet when they roll onto the same square or trade squares. Each turns to its own right,
  once, however many it meets. Then its square acts on it.
- Of several contradictions on one day, the one named is at the first hoop by letter, and then the
  first heading clockwise from north.
- An arrival can't be declared twice. There's no other limit on how many are declared.
- A deflector goes on empty grass and stays for all 28 days. Placing one on your own turns it. The
  yard's own deflectors can't be moved.
- `play` needs a throw. Every yard is open from the start, and keeps its plan for the sitting.
  Nothing is saved between runs, and asking for a hint or the solution costs nothing.
- The solution that's shown begins with `clear`, so typing it replaces the player's plan.
