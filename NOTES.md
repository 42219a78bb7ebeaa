# Notes

## Rules that must always hold
1. The same jump with the same strength always ends the same way, wherever it comes in a route. A
   dared jump prints and ends just as that run and climb would by hand.
2. A fall always prints, with its blot of mud and a true note of how near it came. When a route ends
   early in any other way, its note gives the true reason too.
3. The closer a crossing comes to failing, the richer its fan. It never has fewer spokes than a safer
   one, and each closer grade has more ornament. A crown may vary within its grade, so a closer fan
   can have up to 9 fewer shapes, of about 300, than a slightly safer one.
4. Climbing higher carries me farther and costs momentum, so it never rescues a jump. Nor do tired legs.
5. Every repeat tires the legs, and every route comes to an end.
6. The vaulter only marks the cloth while on the pole. However far the vaulter walks before the first
   jump, the cloth looks the same.
7. A dare never falls if any of its choices would cross, and gets the print that I asked for whenever
   one would.
8. A figure always brings me back exactly where it began, facing the same way and on the same side,
   and never gives back strength.
9. Only a rest makes the legs stronger, and never stronger than they started the route. It never
   moves the vaulter.
10. `--out` never destroys a route or a part of one, however the input arrives.

## Other rules that a user would notice
- A line, and so a comment, ends at LF, CR LF or CR, and at no other white space.
- A wrong name or print is a mistake on its own line. A missing one, or a missing bracket, is a
  mistake on the line of its `figure` or `dare`.
- A use of a figure counts toward the 500 even if the trip ends before it.
- Runs add up, even with a turn between them. A walk, a rest, a jump or the end of a figure starts
  the count again, even if the figure is empty or the jump held back.
- To a dare, a miss on the safe side counts the same as one on the close side. A fall is always a miss.
- A fall's note names the highest climb that would have crossed. If none would, it asks for more
  speed, or blames the legs if even top speed wouldn't do.
- A route with words but no jumps prints bare cloth, even if it only defines a figure. The ripples
  and the crackle belong to the cloth, and are the same for every route.
- The cloth is always the same size. The route is scaled to fit, however small its fans get, and
  shows whole in the middle. Its repeats nest, but their spokes never cross.
- On a long route the blot of mud grows with the route, so that it's over 40 wide on a cloth of 1800.
- A fall that stalls within 30° of upright, or at exactly 30°, keeps its solid colors. A worse one
  leaves bare spokes.
- `--out` judges a link, even `/dev/stdout`, by the file that it leads to. So
  `-o /dev/stdout >> page.html` is refused if the page has other text in it, while `-o -` appends.
- For `--out` to replace a file, `<svg` has to be its very first bytes. A file that isn't empty and
  can't be read is left alone too, with exit code 2.
- A mistake in the route is reported before any refusal to overwrite.
