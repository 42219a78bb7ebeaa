# Notes

## Open questions about the spec
1. **Is `--out /dev/stdout` a device when the shell has pointed it at a file?** For now it counts as
   that file, so that `--out` can't damage a route that way. So `-o /dev/stdout >> page.html` is
   refused if the page has other text in it. `-o -`, or no `--out`, appends as usual.

## Rules that must always hold
1. The same jump with the same strength always ends the same way, wherever it comes in a route.
2. A fall always prints, with its blot of mud and a true note of how near it came.
3. The closer a crossing comes to failing, the richer its fan. It never has fewer spokes than a safer one.
4. Climbing higher carries me farther and costs momentum, so it never rescues a jump. Nor do tired legs.
5. Every repeat tires the legs, and every route comes to an end.
6. The vaulter only marks the cloth while on the pole.
7. A dare never falls if any of its choices would cross, and gets the print that I asked for whenever
   one would.
8. A dared jump prints and ends just as that run and climb would by hand, on the same legs.
9. A figure always brings me back exactly where it began, facing the same way and on the same side,
   and never gives back strength.
10. Only a rest makes the legs stronger, and never stronger than they started the route.
11. A rest never moves the vaulter or marks the cloth.
12. `--out` never destroys a route or a part of one, however the input arrives.
13. However far the vaulter walks before the first jump, the cloth looks the same.
14. When a route ends early, its note gives the true reason.

## Other rules that a user would notice
- A line, and so a comment, ends at LF, CR LF or CR, and at no other white space.
- Runs add up, even with a turn between them. A walk, a rest, a jump or the end of a figure starts
  the count again, even if the figure is empty or the jump held back.
- A fall ends the route, and the cloth shows all that was stamped until then. The exit code is 0.
- A dare takes the crossing that's in its print's range or nearest to it, then the highest climb,
  then the shortest run. A miss on the safe side counts the same as one on the close side. If nothing
  crosses, it falls with the whole run and no climb, which is always a miss.
- A route may have 500 uses of figures, as if they were all written out, with each repeat's words
  counted once. A use counts even if the trip ends before it.
- A wrong name or print is a mistake on its own line. A missing one, or a missing bracket, is a
  mistake on the line of its `figure` or `dare`.
- If a repeat would tire the legs to 0, the route ends there, and the note says that the legs gave
  out. A rest after that, or after a fall, comes too late.
- With no rest, a route's repeats go round again at most 49 times in all, however they nest.
- A rest inside a figure counts in full until the figure ends. Then the legs keep no more strength
  than that use began with.
- A richer fan has no fewer spokes, and more ornament at each closer grade. A crown may vary within
  its grade, so a closer fan can have up to 9 fewer shapes, of about 300, than a slightly safer one.
- A route with words but no jumps prints bare cloth, even if it only defines a figure. The ripples
  and the crackle belong to the cloth, and are the same for every route.
- A fall's note names the highest climb that would have crossed. If none would, it asks for more
  speed, or blames the legs if even top speed wouldn't do.
- A dry trip's note names its closest jump, or the first of them if there's a tie.
- The cloth is always the same size. The route is scaled to fit, however small its fans get, and
  shows whole in the middle. Its repeats nest, but their spokes never cross.
- On a long route the blot of mud grows with the route, so that it's over 40 wide on a cloth of 1800.
- A fall that stalls within 30° of upright, or at exactly 30°, keeps its solid colors. A worse one
  leaves bare spokes.
- `--out` judges a link by the file that it leads to. `<svg` has to be the file's very first bytes. A
  file that isn't empty and can't be read is left alone too, with exit code 2.
- A mistake in the route is reported before any refusal to overwrite.
