#!/bin/sh
# Runs the built program, $PROGRAM, in an empty folder.
set -eu

# A fall prints, as well-formed XML, and the same way every time.
echo 'repeat 9 [ run 10 plant climb 60 ]' > fall.vault
"$PROGRAM" < fall.vault > cloth.svg 2> note
grep -q '^Mud! Jump 7 stalled' note
grep -q '>Mud! Jump 7 stalled' cloth.svg
python3 -c 'import xml.dom.minidom as dom; dom.parse("cloth.svg")'
"$PROGRAM" fall.vault --out again.svg 2> note
cmp cloth.svg again.svg

# Runs a shell command, which has to end with this exit code and message, and make or change no
# route or cloth.
refused() {
  before=$(cksum ./*.vault ./*.svg)
  code=0
  sh -c "$3" 2> note || code=$?
  test "$code" -eq "$1"
  grep -q "^canal: $2" note
  test "$(cksum ./*.vault ./*.svg)" = "$before"
}

# --out spares a file that isn't a cloth, by any name, and however the route comes in.
cp fall.vault copy.vault
ln fall.vault hard.vault
ln -s fall.vault soft.vault
echo old > piped.svg
for command in \
  '"$PROGRAM" fall.vault --out hard.vault' \
  '"$PROGRAM" fall.vault --out soft.vault' \
  '"$PROGRAM" soft.vault --out fall.vault' \
  '"$PROGRAM" --out fall.vault < fall.vault' \
  '"$PROGRAM" --out fall.vault <> fall.vault' \
  '"$PROGRAM" - --out soft.vault < fall.vault' \
  '"$PROGRAM" --out fall.vault < copy.vault' \
  '"$PROGRAM" --out copy.vault < fall.vault' \
  'cat fall.vault | "$PROGRAM" --out fall.vault' \
  'cat fall.vault | "$PROGRAM" --out piped.svg' \
  'sed s/60/59/ fall.vault | "$PROGRAM" /dev/stdin --out soft.vault'
do
  refused 2 "won't overwrite " "$command"
done

# With no words left to read, the mistake is reported first.
refused 1 'line 1: ' '{ read -r _; "$PROGRAM" --out fall.vault; } < fall.vault'
refused 1 'line 1: ' '"$PROGRAM" --out fall.vault < /dev/null'

# A file that's empty or begins with <svg is replaced.
for start in '' '<svg'; do
  printf '%s' "$start" > piped.svg
  cat fall.vault | "$PROGRAM" --out piped.svg 2> note
  cmp cloth.svg piped.svg
done

# A pipe or a device is written to, and never read.
mkfifo pipe
timeout 60 cat pipe > through.svg &
timeout 60 "$PROGRAM" fall.vault --out pipe 2> note
wait
cmp cloth.svg through.svg
"$PROGRAM" fall.vault --out /dev/stdout 2> note | cmp cloth.svg -
"$PROGRAM" fall.vault --out /dev/null 2> note

# A long route, with 2,000 of the richest fans.
yes 'run 14 plant climb 83 turn 7' | head -n 2000 > long.vault
"$PROGRAM" long.vault --out long.svg 2> note
grep -q '^Dry after 2,000 jumps' note
tail -n 1 long.svg | grep -q '</svg>'

# Rests can't keep a route going for ever, and all that it stamped is printed. This is about the
# largest cloth that there can be.
echo 'repeat 999999 [ run 20 plant dare whisker rest 2 ]' > whiskers.vault
"$PROGRAM" whiskers.vault 2> note | tail -n 1 | grep -q '</svg>'
grep -q '^Dry after 5,000 jumps.* Stopped at the limit of 5,000 jumps.$' note
echo 'repeat 999999999999 [ repeat 999999999999 [ run 40 plant turn 7 rest 2 ] ]' > endless.vault
"$PROGRAM" endless.vault --out endless.svg 2> note
grep -q ' Stopped at the limit of 5,000 jumps.</text>' endless.svg
echo 'repeat 5000 [ run 40 plant turn 7 rest 2 ]' | "$PROGRAM" --out full.svg 2> note
sed 's/ Stopped at the limit of 5,000 jumps.//' endless.svg | cmp full.svg -

# All 500 uses of a figure of 20,000 words, after a chain of 20,000 figures whose count is vast.
python3 - > figures.vault <<'END'
def name(number): return "f" + "".join(chr(97 + int(digit)) for digit in str(number))
print("figure", name(0), "[ ]")
for number in range(1, 20000): print("figure", name(number), "[", name(number - 1), name(number - 1), "]")
print("figure long [", "flip " * 19995, "run 40 plant dare spokes ]")
print("long turn 1 " * 500)
END
"$PROGRAM" figures.vault --out figures.svg 2> note
grep -q '^Dry after 500 jumps' note
echo fbjjjj >> figures.vault
refused 1 'line 20003: this `fbjjjj` takes the route over 500 uses' \
  '"$PROGRAM" figures.vault --out over.svg'
