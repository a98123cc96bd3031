=== run
CATCH IT LAST TUESDAY
Get the ball to the catcher, in a history that agrees with itself.
Type help for the commands, and rules for the laws of time travel.

Yard 1 of 10: Last Tuesday
Your friend came round for a game of catch last Tuesday, and you were out.
Luckily, there's a hoop. To see what goes wrong, type throw 12 east, and then
play.

     a b c d e f g     T  you, who can throw on Fri 12, Sat 13 or Sun 14
  1  . . . . . . .     C  the catcher, who is only here on Tue 9
  2  . . . . . . .     X  a hoop, 7 days back
  3  . T . X . C .
  4  . . . . . . .
  5  . . . . . . .

Throw:      not chosen
Declared:   nothing

>>> HELP
throw 12 east      choose the day and the direction of your throw
place c4 /         set down a deflector, slanted / or \
remove c4          pick it up again
declare 7 X east   say that on day 7 a ball comes out of hoop X, heading east
retract 7 X east   take that back
clear              start this yard again
play               play out the days, and hear the verdict

look               show the yard and your plan
hint, solution     get a nudge, or the whole answer
yards              list the yards
yard 3, next       go to another yard
rules, help, quit

build              copy this yard and your plan into a new draft
draft              go back to the draft, which has no hint, solution, next
                   or mirror
put c4 #           in the draft, set a square to . ~ # / or \
put c4 T           move the thrower there, or with C the catcher
put d3 X -7        set hoop W, X, Y or Z to send 1 to 28 days back, or forward
                   if you leave out the minus
allow 2            give the player 0 to 9 deflectors
keep My title      make the draft a yard, if its plan wins; a title has up to
                   40 characters, and using it again replaces that yard
mirror My title    keep this yard flipped from left to right, if its solution
                   still wins that way round; the title is as for keep

North is up. You can shorten a direction to n, e, s or w.

Start the game with a file's name, and it loads your own yards from that file
and saves each one that you keep. It's plain text, to edit, join and send.
With no file, they last until you quit. Wins, plans and drafts aren't saved.

>>> 
>>>   
>>>  rules 
Mo Tu We Th Fr Sa Su
 1  2  3  4  5  6  7
 8  9 10 11 12 13 14    The catcher was here on the 9th, last Tuesday.
15 16 17 18 19 20 21    You throw once, on the 12th, 13th or 14th.
22 23 24 25 26 27 28

It's a slow ball: it rolls one square a day. A deflector turns it as a mirror
would, and a post sends it straight back. It stops if it reaches the water,
the edge of the yard or you. One that's still rolling after the 28th is lost.

A ball that rolls into a hoop comes out of the same hoop on another day, with
the same heading, and rolls on the day after. If that's a later day, it comes
out by itself. If it's an earlier one, you have to declare the arrival.

Copies meet when they roll onto the same square, or trade squares. Each turns
to its own right, and then the square that it's on acts on it as usual. A
ball that comes out of a hoop just misses any that goes in on the same day.

Whatever you declare will appear. But the history only counts if each arrival
matches exactly one departure in day, hoop and direction, and each departure
into the past matches exactly one arrival.

>>> hint
Hint 1 of 2: A ball that goes into the past has to have been seen there. You
say so with declare.

>>> hint
Hint 2 of 2: Thrown on Fri 12, the ball reaches the hoop on Sun 14, so it came
out on Sun 7.

>>> hint
Hint 2 of 2: Thrown on Fri 12, the ball reaches the hoop on Sun 14, so it came
out on Sun 7.

>>> quit
See you last Tuesday.

>>> look
