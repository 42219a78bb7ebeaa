#!/bin/sh
# Runs the built program, $PROGRAM, in an empty folder.
set -eu

echo 'repeat 9 [ run 10 plant climb 60 ]' | "$PROGRAM" > cloth.svg 2> note
grep -q '^Mud! Jump 7 stalled' note
grep -q '>Mud! Jump 7 stalled' cloth.svg
