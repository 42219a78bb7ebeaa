# Barely Across the Canal

A tiny drawing language whose pen is a canal vaulter. The pole is stamped at each tick of its swing,
so a safe jump leaves a few thin spokes, and one that almost stalls opens into a dense fan. The
route is printed as wax-print cloth, in SVG.

    stet build -o canal
    ./canal examples/whisker.vault -o whisker.svg
    ./canal examples/whisker.vault --legs 99 -o mud.svg
    echo 'repeat 9 [ run 10 plant climb 60 ]' | ./canal --jumps > row.svg

Open the SVG in a browser. A note on how it went is printed on the cloth's edge, and on standard error:

    Mud! Jump 7 stalled 3.8° short of upright, with 8800 of the 8820 momentum it needed. Climb 59 would have crossed.

`--legs N` sets the strength to start with, and `--jumps` lists every jump, which helps in tuning a
route. The exit code is 0 for any cloth, even with a fall, 1 for a mistake in the route, 2 for a bad
option, unreadable input or a file that `--out` won't overwrite, and 3 if the cloth can't be written.

`--out` (or `-o`) replaces an existing file only if it's empty or begins with `<svg`, and leaves any
other alone. It can also save to a pipe or a device. The shell's `>` and `>>` aren't guarded, so
`./canal ring.vault > ring.vault` destroys the route.

Beware that thousands of close jumps make a file of hundreds of megabytes. 5,000 whiskers come to about
260 MB, and printing a cloth takes about three times its size in memory.

## The words
The vaulter starts out facing right, with legs of 100. Any Unicode white space separates words, and
`#` begins a comment. Input with no words, whether empty, blank or only comments, is a mistake on
line 1, so nothing is printed or saved.

| Word | What the vaulter does |
|-|-|
| `run N` | Runs 1 to 1000 paces, and gathers speed for the next jump. Top speed takes 40. |
| `walk N` | Walks up to 1000 paces, backward if N is negative, and loses any speed. |
| `rest N` | Stands still, and so loses any speed. The legs get back N strength, from 1 to 100. |
| `plant` | Plants the pole and jumps. Nothing else leaves a mark. |
| `climb N` | Right after `plant`, climbs 0 to 100 hands up the pole. |
| `dare PRINT` | Right after `plant` or `plant climb N`, chooses the run and the climb to get that print. |
| `turn N` | Turns N degrees to the right, or to the left if N is negative. |
| `flip` | Opens the next fans on the other side. At first they open to the vaulter's left. |
| `repeat N [ … ]` | Does the words N times. The legs lose 2 each time it goes round again. |
| `figure NAME [ … ]` | Names the words, and does nothing yet. |
| `NAME` | Does the figure's words, and comes back to where they began. |

A pace is 3 hands. The pole is planted 24 hands ahead, and the vaulter lands 24 + climb hands beyond it.

## How close is close
A jump has legs × 150 × paces ÷ (paces + 5) momentum, rounded down, and needs 3000 + 97 × climb.
What's left over decides the print.

| To spare | The jump | The print |
|-|-|-|
| 1300 or more | crosses with ease | a few thin spokes |
| 800 to 1299 | crosses briskly | buds |
| 400 to 799 | crosses with care | a flower |
| 50 to 399 | crosses narrowly | a solid fan with a crown |
| 0 to 49 | crosses by a whisker | the same, with whiskers and peacock feathers |
| less than 0 | falls, and the route ends | a broken fan, and a great blot of mud |

## Dares
`run 40 plant dare flower` does the sums for you. The prints are `spokes`, `buds`, `flower`, `crown`
and `whisker`, for the five crossings above, safest first.

The vaulter may climb from 0 to N (100 with no `climb`), and use any run up to the paces gathered.
Holding back only costs speed, so the pole is planted in the same place. Of the choices that cross,
the vaulter takes those in the print's range or else nearest to it, then the highest climb, and then
the shortest run. If none crosses, it's a fall, with the whole run and no climb. `--jumps` shows the
chosen run and climb, and ends the line with `(dared flower)` or `(missed flower)`.

## Figures
After a figure, the vaulter is back where that use began, with the same heading and side, and no
speed. Speed gathered before it carries in. Using a figure doesn't tire the legs, but its repeats do,
for good. A fall inside it ends the whole route, and so do legs that give out.

A figure never gives back strength. A rest inside it helps the figure's own jumps, and can make up for
its repeats, but afterward the legs are no stronger than when that use began. To catch breath for what
comes next, rest outside the figure.

A name is letters from a to z. It can be a print's name, but not a word of the language. A figure is
defined once, outside all brackets, and before any use. It may use earlier figures, but not itself.

A route may have 500 uses at most, counted as if each were written out in full, with the uses inside
it. A repeat's words count once, and a figure that's never used counts nothing.

## Rests
A rest never takes the legs above what they started the route with: 100, or the number given by
`--legs`. Place, heading and side stay as they are. It has no line in `--jumps`, but later jumps show
the rested legs. Once the vaulter has fallen or the legs have given out, a rest comes too late.

A repeat with a rest in it still costs 2 each time round.

## Limits
A trip that's stopped by a limit prints all that was stamped, and the exit code is 0.
- **5,000 jumps,** however they're written. If the trip reaches another `plant`, it ends there without
  jumping, and its note ends "Stopped at the limit of 5,000 jumps."
- **100,000 times round.** A route's repeats may go round again that many times in all. At the next,
  the trip ends, with "Stopped at the limit of 100,000 times round." But if that would have tired the
  legs to 0, the note says "Then the legs gave out.", as it does at any other time.

## Examples
| In examples/ | |
|-|-|
| whisker.vault | One jump that survives with 1 to spare |
| disaster.vault | A row that thickens for eight jumps, and then hits the mud |
| wreath.vault | A ring of six, each closer than the last |
| rosette.vault | Twelve whiskers around six flowers, from two figures that dare |
| rings.vault | A rosette of three rings, with a rest between each and the next |
| moths.vault | Two mirrored whiskers |
| thistledown.vault | What playing it safe gets you |

## What's proved and what's tested
Proved, for every jump:
- Its momentum, what it needs and how far it goes are as given above. It crosses just when it has
  the momentum that it needs. Its grade, which is its row in the table of prints, is right.
- A closer crossing never has fewer ticks in its swing than a safer one, nor a safer grade.
- A higher climb makes a longer jump, with less to spare. No fall is rescued by a higher climb, a
  shorter run or weaker legs.
- The pole only swings forward. A crossing's last tick is over 44° past upright. A fall stalls short
  of upright, and its last tick is within 1.3° of the stall.
- The climb that's worked out as advice after a fall is the highest that would have crossed.

Proved, for every route that's accepted:
- Each `repeat` has its `]`, and figures use only earlier ones.
- Following the route comes to an end, and doesn't crash unless memory runs out.
- No jump comes after a fall.
- A trip has 5,000 jumps at most, and one that's stopped at that limit has just that many.
- Each jump has the climb of some `plant` in the route, or for a dare, no more than that `plant` allows.
- Only a rest makes the legs stronger, and no jump is made on stronger legs than the route started with.
- The note is about the closest jump, or the first of them in a tie, and so about the fall if there is one.
- The marks to be printed include every jump's fan, and have mud just when there's a fall. With no
  jumps, there are no marks.

Proved of one dare, rest or figure by itself:
- A dare chooses as "Dares" says. It never falls if any of its choices would cross, and gets its
  print whenever one would.
- A rest gives back its strength, up to the starting legs. It leaves no speed, and exactly the same
  place, heading and side.
- Coming back from a figure restores exactly the place, heading and side that it began with. It
  leaves no speed, and the weaker of the legs that it began and ended with.

It's only tested that a route does each of those three where it's written, from the right start and
with the right numbers, and does nothing else there.

It's proved that the command writes no file until that file has passed the check against overwriting.
Which files pass is only tested, and a file that changes after the check isn't checked again.

The compiler also checks that following a route and printing its cloth use no clock or chance.

The proofs don't cover the picture: where a mark is, what it looks like, that it reaches the SVG, or
that drawing it can't crash. No test opens a cloth in a browser either.

These are only tested:
- **Reading a route,** including which routes are accepted, the count of uses, and the messages for
  the others.
- **The trip,** against a simple model: that no jump is skipped, that repeats tire the legs, each
  jump's legs, run, place, heading and side, and that a jump ends the same way wherever it's made.
  The model has dares, rests and nested figures too.
- **Rests:** that one changes neither the cloth nor `--jumps` if it has no strength to give or speed
  to lose, and that one can come too late.
- **The limits:** that a trip ends just where it would pass one, and that its note gives the true reason.
- **A dared jump's cloth,** which is the same as that of its run and climb by hand.
- **The fans:** that a safe jump has few ticks and a close one many, a spoke at each tick's angle,
  turned and flipped with the vaulter, the print on each side of each grade's edge and of a fall's
  30°, and the size and place of the mud. Each grade has more ornament than any safer one, for every
  amount that a jump can have to spare.
- **The finished cloth,** which is read back from its SVG: every shape of every jump, the width of
  a fall's mud, the note, the repeats and that their spokes don't cross, the colors and
  their slips, the ripples and the crackle. A long walk before the first jump moves nothing, and no
  walk makes the SVG's numbers too large for a browser.
- **The note's words and numbers,** including the angle of a stall, that its advice works, and
  `(dared …)` or `(missed …)` in `--jumps`.
- **The command:** its output, its exit codes, and which files it won't overwrite.
