# Barely Across the Canal

This is a tiny drawing language for making bold wax-print cloth. Its pen is a canal vaulter, who
follows a route that you write, and leaves a mark only while on the pole. The pole is stamped at each
tick of its swing, so a safe jump leaves a few thin spokes, and one that almost stalls opens into a
dense fan.

## Your first cloth
Build the program in this folder, and give it a route:

    stet build -o canal
    echo 'repeat 9 [ run 10 plant climb 60 ]' | ./canal -o row.svg

The route tells the vaulter to run 10 paces, plant the pole and climb 60 hands up it, nine times
over. The legs tire each time round, and the program answers with a note on how it went:

    Mud! Jump 7 stalled 3.8° short of upright, with 8800 of the 8820 momentum it needed. Climb 59 would have crossed.

Open row.svg in a browser. You'll see a row of fans that thicken and end in a blot of mud, repeated
across the cloth in indigo, ochre and hot pink. The note is printed on the cloth's edge too.

## The words
The vaulter starts out facing right, with legs of 100. Any Unicode white space separates words, and
`#` begins a comment.

| Word | What the vaulter does |
|-|-|
| `run N` | Runs 1 to 1000 paces, and gathers speed for the next jump. Top speed takes 40. |
| `walk N` | Walks up to 1000 paces, backward if N is negative, and loses any speed. |
| `rest N` | Stands still, and so loses any speed. The legs get back N strength, from 1 to 100. |
| `plant` | Plants the pole and jumps. Nothing else leaves a mark. |
| `climb N` | Right after `plant`, climbs 0 to 100 hands up the pole. |
| `dare PRINT` | Right after `plant` or `plant climb N`, chooses the run and the climb to get that print. |
| `turn N` | Turns N degrees to the right, or to the left if N is negative. |
| `flip` | Opens the next fans on the other side. At first they open to the vaulter's left. |
| `repeat N [ … ]` | Does the words N times. The legs lose 2 each time it goes round again. |
| `figure NAME [ … ]` | Names the words, and does nothing yet. |
| `NAME` | Does the figure's words, and comes back to where they began. |

A pace is 3 hands. The pole is planted 24 hands ahead, and the vaulter lands 24 + climb hands beyond it.

## How close is close
A jump has legs × 150 × paces ÷ (paces + 5) momentum, rounded down, and needs 3000 + 97 × climb.
What's left over decides the print.

| To spare | The jump | The print |
|-|-|-|
| 1300 or more | crosses with ease | a few thin spokes |
| 800 to 1299 | crosses briskly | buds |
| 400 to 799 | crosses with care | a flower |
| 50 to 399 | crosses narrowly | a solid fan with a crown |
| 0 to 49 | crosses by a whisker | the same, with whiskers and peacock feathers |
| less than 0 | falls, and the route ends | a broken fan, and a great blot of mud |

## Dares
`run 40 plant dare flower` does the sums for you. The prints are `spokes`, `buds`, `flower`, `crown`
and `whisker`, for the five crossings above, safest first.

The vaulter may climb from 0 to N (100 with no `climb`), and use any run up to the paces gathered.
Holding back only costs speed, so the pole is planted in the same place. Of the choices that cross,
the vaulter takes those in the print's range or else nearest to it, then the highest climb, and then
the shortest run. If none crosses, it's a fall, with the whole run and no climb. `--jumps` shows the
chosen run and climb, and ends the line with `(dared flower)` or `(missed flower)`.

## Figures
After a figure, the vaulter is back where that use began, with the same heading and side, and no
speed. Speed gathered before it carries in. Using a figure doesn't tire the legs, but its repeats do,
for good. A fall inside it ends the whole route, and so do legs that give out.

A figure never gives back strength. A rest inside it helps the figure's own jumps, and can make up for
its repeats, but afterward the legs are no stronger than when that use began. To catch breath for what
comes next, rest outside the figure.

A name is letters from a to z. It can be a print's name, but not a word of the language. A figure is
defined once, outside all brackets, and before any use. It may use earlier figures, but not itself.

A route may have 500 uses at most, counted as if each were written out in full, with the uses inside
it. A repeat's words count once, and a figure that's never used counts nothing.

## Rests
A rest never takes the legs above what they started the route with: 100, or the number given by
`--legs`. Place, heading and side stay as they are. It has no line in `--jumps`, but later jumps show
the rested legs. Once the vaulter has fallen or the legs have given out, a rest comes too late.

A repeat with a rest in it still costs 2 each time round. So put a rest first in a repeat, since the
legs tire after a rest at its end. `repeat 12 [ run 14 plant climb 83 rest 100 ]` falls at jump 2,
and `repeat 12 [ rest 2 run 14 plant climb 83 ]` stays dry.

## Limits
A trip that's stopped by a limit prints all that was stamped, and the exit code is 0.
- A trip may make **5,000 jumps,** however they're written. If it reaches another `plant`, it ends
  there without jumping, and its note ends "Stopped at the limit of 5,000 jumps."
- A route's repeats may go round again **100,000 times** in all. At the next, the trip ends, with
  "Stopped at the limit of 100,000 times round."
- A repeat that would tire the legs to 0 ends the trip too. The note says "Then the legs gave out.",
  even if the repeats have also reached their limit.

Thousands of close jumps make a very large file. 5,000 whiskers come to about 260 MB, and printing a
cloth takes about three times its size in memory.

## Examples
To print one of these, name its file, as in `./canal examples/rosette.vault -o rosette.svg`.

| In examples/ | What it shows |
|-|-|
| whisker.vault | One jump that survives with 1 to spare |
| disaster.vault | A row that thickens for eight jumps, and then hits the mud |
| wreath.vault | A ring of six, each closer than the last |
| rosette.vault | Twelve whiskers around six flowers, from two figures that dare |
| rings.vault | A rosette of three rings, with a rest between each and the next |
| moths.vault | Two mirrored whiskers |
| thistledown.vault | What playing it safe gets you |

## The command
`./canal FILE` reads the route from a file, or from standard input if you name none. It prints the
cloth as SVG on standard output, and the note on standard error.

| Option | What it does |
|-|-|
| `--out SVG` or `-o SVG` | Saves the cloth in a file, or sends it to a pipe or a device. |
| `--legs N` | Sets the strength to start with, from 0 to 100. |
| `--jumps` | Lists every jump before the note, which helps in tuning a route. |

`--out` replaces an existing file only if it's empty or begins with `<svg`, and leaves any other
alone. The shell's `>` and `>>` aren't guarded, so `./canal ring.vault > ring.vault` destroys the route.

The exit code is 0 for any cloth, even with a fall. It's 1 for a mistake in the route, and then no
cloth is printed or saved. Input with no words, whether empty, blank or only comments, is a mistake
on line 1. The code is 2 for a bad option, unreadable input or a file that `--out` won't overwrite,
and 3 if the cloth can't be written.

## What's proved and what's tested
`stet prove` proves these for every jump, and for every route that's accepted:
- A jump's momentum, what it needs, how far it goes, whether it crosses and its row in the table of
  prints are as given above.
- A closer crossing never has fewer ticks in its swing than a safer one. No fall is rescued by a
  higher climb, a shorter run or weaker legs.
- Following a route comes to an end, and doesn't crash unless memory runs out. It makes 5,000 jumps
  at most, and none after a fall.
- Only a rest makes the legs stronger, and no jump is made on stronger legs than the route started with.
- Taken by itself, a dare chooses as "Dares" says, a rest gives back its strength without moving the
  vaulter, and a figure comes back to where it began with no more strength than it had.
- The jump that's chosen for the note is the closest, or the first of them in a tie. The climb that's
  worked out as advice after a fall is the highest that would have crossed.
- The marks to be printed include every jump's fan, and have mud just when there's a fall.
- No file is written until it has passed the check against overwriting. A file that changes after
  that check isn't checked again.

Everything else is only tested, by `stet test --scripts`:
- Tests check which routes are accepted, what their words mean, and the messages for mistakes.
- Whole trips are compared with a simple model. That checks that no jump is skipped or misplaced,
  that repeats tire the legs, and that each dare, rest and figure happens where it's written, with
  the right numbers. Other tests check that a trip stops just where it would pass a limit.
- Nothing is proved about how the cloth looks, that the marks reach the SVG, or that drawing can't
  crash. Tests read the shapes, colors and repeats back from the SVG, but none opens it in a browser.
- Tests check the words and numbers of the note and of `--jumps`, the exit codes, and which files
  `--out` won't overwrite.
