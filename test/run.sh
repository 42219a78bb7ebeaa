#!/bin/sh
# Runs the built program, $PROGRAM, in an empty folder.
set -eu

# A fall prints, as well-formed XML, and the same way every time.
echo 'repeat 9 [ run 10 plant climb 60 ]' > fall.vault
"$PROGRAM" < fall.vault > cloth.svg 2> note
grep -q '^Mud! Jump 7 stalled' note
grep -q '>Mud! Jump 7 stalled' cloth.svg
python3 -c 'import xml.dom.minidom as dom; dom.parse("cloth.svg")'
"$PROGRAM" fall.vault --out again.svg 2> note
cmp cloth.svg again.svg

# A long route, with 2,000 of the richest fans.
yes 'run 14 plant climb 83 turn 7' | head -n 2000 > long.vault
"$PROGRAM" long.vault --out long.svg 2> note
grep -q '^Dry after 2,000 jumps' note
tail -n 1 long.svg | grep -q '</svg>'
