# Notes

## Open questions about the spec
- **Does the route go on after a fall?** The spec doesn't say. Here it ends in the mud, and the cloth
  shows all that was stamped until then.
- **Is a fall a failure of the command?** Here it isn't: the cloth is printed, and the exit code is 0.
- **Does "richer" count every petal?** Here it means no fewer spokes, and more ornament at each
  closer grade. Within the two closest grades, the crown sits on spokes that are far enough apart,
  so a closer fan can have up to 9 fewer shapes, of about 300, than a slightly safer one (110 to
  spare against 115). A crown with a fixed count would end that, and would change every solid fan.
- **Should a long route be scaled to fit, however small its fans get?** Here it is. The safe fans of
  `repeat 50 [ run 40 plant ]` are barely visible, and those of `repeat 30 [ run 1000 plant ]` can't
  be seen at all, with no warning. The alternative is a least scale, with the route cropped or wrapped.
- **Should `--out` ever replace a route?** Here `canal a.vault -o b.vault` replaces b.vault, as it
  would any other file. The alternative is to refuse, as it does when the input is a pipe.

## Rules that must always hold
1. The same jump with the same strength always ends the same way, wherever it comes in a route.
2. A fall always prints, with its blot of mud and a true note of how near it came.
3. The closer a crossing comes to failing, the richer its fan. It never has fewer spokes than a safer one.
4. Climbing higher carries me farther and costs momentum, so it never rescues a jump. Nor do tired legs.
5. Every repeat tires the legs, and every route comes to an end.
6. The vaulter only marks the cloth while on the pole.

## Other rules that a user would notice
- A line, and so a comment, ends at LF, CR LF or CR.
- Runs add up, even with a turn between them. A walk or a jump starts the count again.
- Legs never recover. If a repeat would tire them to 0, the route ends there, and the note says that
  the legs gave out. So no route goes round more than 49 times in all, however its repeats nest.
- A route with no jumps prints bare cloth. The ripples and the crackle belong to the cloth, and are
  the same for every route.
- A fall's note names the highest climb that would have crossed. If none would, it asks for more
  speed, or blames the legs if even top speed wouldn't do.
- A dry trip's note names its closest jump, or the first of them if there's a tie.
- The cloth is always the same size. The route is scaled to fit, and shows whole in the middle.
  Its repeats nest, but their spokes never cross.
- On a long route the blot of mud grows with the route, so that it's over 40 wide on a cloth of 1800.
- A fall that stalls within 30° of upright, or at exactly 30°, keeps its solid colors. A worse one
  leaves bare spokes.
- `--out` refuses to overwrite the route's own file, by any name, and even if it's redirected to
  standard input. If the input can't be traced to a file, as with a pipe or a terminal, it refuses
  to overwrite any file that holds a route with no mistakes in it.
