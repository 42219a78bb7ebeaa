# Reviews

## 2027-01-06, of a3dec03
One bug, on an unusual route, and three things for the owner to decide.

### Bug: a fall far from the start shows as bare cloth

    echo 'repeat 6000 [ walk 1000 rest 2 ] rest 2 run 14 plant climb 84' | ./canal -o far.svg

- **The right answer** is the cloth of `run 14 plant climb 84` alone: a broken fan and a great blot of
  mud, repeated. It's the same jump on the same legs, and walking leaves no mark. SPEC.md says that
  "a fall always prints", and NOTES.md that the route "shows whole in the middle".
- **What it did:** it exits 0 with the right note, "Mud! Jump 1 stalled 7.4° short of upright…". But in
  Chromium the cloth has only ripples and crackle, with no fan and no mud. The shapes are in the file,
  so reading the SVG back doesn't show this. I tried no other browser.
- `repeat 5500` shows properly. 5600, 6000, 8000, 10000, 30000 and 100000 are all bare. A lone
  crossing vanished too, after a longer walk. This isn't the scaling that the owner accepted, since
  there's only one jump, and it should be printed large.

### For the owner to decide
NOTES.md allows each of these, but each could hurt a user.
1. **Should `--out` overwrite a file that's one part of a piped route?** Put the rosette's two figures
   in figures.vault and its two repeats in ring.vault. Then
   `cat figures.vault ring.vault | ./canal -o ring.vault` exits 0, and ring.vault is lost under the
   cloth. Only a file with no mistakes in it is spared, and this one's figures are defined elsewhere.
   A template is lost the same way, by `sed s/N/10/ t.vault | ./canal -o t.vault`.
2. **Should a rest outlast its figure?** (NOTES.md's first question.)
   `repeat 30 [ run 10 plant climb 30 rest 10 turn 12 ]` stays dry. But
   `figure hop [ run 10 plant climb 30 rest 10 ] repeat 30 [ hop turn 12 ]` falls at jump 22, and
   nothing says that its rests were thrown away. It's a natural way to write a rosette.
3. **Is 100,000 times round the right limit, and should the note name it?** (NOTES.md's second question.)
   `repeat 100002 [ rest 2 ] run 10 plant` never jumps, and says "Then the legs gave out" of legs of
   100, as if they needed more rest. Nor does the limit protect memory: 5,000 whiskers took 800 MB, so
   a huge repeat of one rested whisker would need about 16 GB. I didn't run that.

### What else I tried, and found no bug in
- About 2,500 random routes, with repeats, figures, dares, rests, mixed line ends and `--legs` from 0 to
  100, against a model that I wrote separately. All 9,555 jumps and every ending agreed.
- 400 random routes with no rest print the same bytes as before `rest` was added. The 16 given cases pass.
- Odd text: limits of numbers, signs, a byte order mark, NUL, bad UTF-8, no words, and its own SVG piped
  back in. A forgotten print or `]` can be blamed on the next word's line, which I took as fair.
- `--out` through links, to pipes, a folder and its own route, and with a full disk or closed streams.
- Size: 100,001 dares, 200,000 nested repeats, a million words, and 500 uses going round 100,000 times
  each took under 4 s. README.md's figures for 5,000 whiskers are right.
- In Chromium: the three rings, long rows, rings of 2,000 whiskers, falls after long routes, and a
  long note, which fits on the cloth's edge.

## 2027-01-06, of 78d79b5
A second look at the same code, where the review above didn't go. One new bug, which takes an unusual
command, and three more things for the owner to decide.

### Bug: `--out` destroys a route that's fed in by a here-string
In bash 5.2:

    yes 'run 40 plant climb 10 turn 7' | head -n 2300 > long.vault
    ./canal -o long.vault <<< "$(cat long.vault)"

- **The right answer** is exit 2, with long.vault left alone. NOTES.md says that if the input can't be
  traced to a file, `--out` refuses to overwrite any file that holds a route with no mistakes in it.
  It does refuse this route by a pipe or by `<`, and the same here-string with 2,200 lines.
- **What it did:** it exits 0 with "Dry after 2,300 jumps…", and the route is lost under the cloth.
- A here-document does the same. With `BASH_COMPAT=50`, which asks for bash 5.0's behavior, even a copy
  of the two-line whisker.vault is lost. I had no zsh or older bash to try.

### The bug above is still there, and starts sooner with a small jump
In Chromium, `repeat 1000 [ walk 1000 rest 2 ] rest 2 run 2 plant` is bare cloth, and so is the fall
`repeat 2000 [ walk 1000 rest 2 ] plant`. Each should print its one jump large. Check a fix on these too.

### For the owner to decide
README.md or NOTES.md allows each of these.
1. **Should input with no words replace a saved cloth?** With a slip in the name,
   `cat rigns.vault | ./canal -o rings.svg` exits 0 and replaces the cloth with a bare one. The only
   signs are cat's error and "No jumps, so no marks."
2. **Should README.md say where a rest goes in a repeat?** `repeat 12 [ rest 2 run 14 plant climb 83 ]`
   stays dry. But `repeat 12 [ run 14 plant climb 83 rest 100 ]` falls at jump 2, on legs of 98, since
   the legs tire after the rest. That follows the rules, but resting after a jump is natural to write.
3. **Should the note warn when the fans are too small to see?** `repeat 20 [ run 40 plant ]` prints
   specks that are lost among the ripples, and `repeat 20 [ run 40 plant walk 1000 ]` looks bare.

For the third question of the review above, I ran `repeat 999999999 [ rest 2 run 14 plant climb 83 turn 7 ]`.
It ends properly, after 61 s, with 15.7 GB of memory and 5.2 GB of SVG.

### What else I tried, and found no bug in
- 3,000 random routes, with long walks, dares and rests, measured from their SVG. Each with a jump
  shows whole, and no repeats' spokes cross. There's mud just when it fell, and it's always over 52 wide.
- Input from a terminal, a socket and a non-blocking pipe, and pipes that stall for 75 s at either end.
- `--out` with 16 runs saving to one file at once, and killed while saving, which keeps the old file.
  Names that are 255 bytes long, aren't UTF-8 or begin with `-`, and replacing a cloth of 2.3 GB.
- Joined files: a second byte order mark, or the same figures twice, is refused with a line number.
- In Chromium: the smallest fans, flipped, slanting and upright rows, a fall on top of an earlier fan,
  and mud after the longest routes. 5,000 whiskers show properly, but took 150 s with no GPU.
