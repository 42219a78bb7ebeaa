# Notes

## Open questions about the spec
- **Does the route go on after a fall?** The spec doesn't say. Here it ends in the mud, and the cloth
  shows all that was stamped until then.
- **Is a fall a failure of the command?** Here it isn't: the cloth is printed, and the exit code is 0.

## Rules that must always hold
1. The same jump with the same strength always ends the same way, wherever it comes in a route.
2. A fall always prints, with its blot of mud and a true note of how near it came.
3. The closer a crossing comes to failing, the richer its fan. It never has fewer spokes than a safer one.
4. Climbing higher carries me farther and costs momentum, so it never rescues a jump. Nor do tired legs.
5. Every repeat tires the legs, and every route comes to an end.
6. The vaulter only marks the cloth while on the pole.
