#!/bin/sh
# Checks the picture that `fit --preview` writes, and that it never costs another file.
set -eu
. "$(dirname "$0")/helpers.sh"

# Takes a model and its preview.
expect_rendered() {
  "$PROGRAM" render "$1" -o again.png --width 480 --height 270
  cmp "$2" again.png
}

expect_exit 0 fit --help
expect_text out '--preview PNG'

echo 'puff at 0 0 0 radius 1 rough 0' > ball.cloud
expect_exit 0 fit ball.cloud -o ball.model --preview ball.png
test ! -s err
expect_rendered ball.model ball.png

printf 'puff at 0 0 0 radius 1\nhollow at 0 0 0 radius 3 rough 0\n' > empty.cloud
expect_exit 1 fit empty.cloud -o ball.model --preview ball.png
expect_text err 'leaves no cloud'
test ! -s out
cmp ball.png again.png

expect_exit 2 fit ball.cloud -o kept.model --preview missing/ball.png
expect_text err missing/ball.png
cmp kept.model ball.model
test ! -e missing
test "$("$PROGRAM" density kept.model 0 0 0)" = 1

expect_exit 2 fit ball.cloud -o other.model --preview
expect_text err --preview
test ! -s out
test ! -e other.model

# A fit with a warning gets its preview, and says just what it would without one.
printf 'puff at 0 0 0 radius 3\nwisp from 4 0 0 to 14 10 10 radius 0.01 rough 0\n' > thread.cloud
"$PROGRAM" fit thread.cloud -o plain.model > report 2> warnings
echo 'An old file.' > thread.png
expect_exit 0 fit thread.cloud -o thread.model --preview thread.png
expect_text err 'line 2'
cmp out report
cmp err warnings
cmp thread.model plain.model
expect_rendered thread.model thread.png

# The name's ending doesn't matter, and nor does it whether the model can be read back.
expect_exit 0 fit thread.cloud -o /dev/null --preview look.txt
cmp look.txt thread.png
expect_exit 0 fit ball.cloud -o /dev/null --preview /dev/null --samples 1

cp "$(dirname "$0")/../examples/cumulus.cloud" .
expect_exit 0 fit cumulus.cloud -o cumulus.model --preview cumulus.png --samples 300000 --seed 3
expect_rendered cumulus.model cumulus.png

# However the preview fails, the model, the report and the warnings are there, and then its name.
mkdir folder
ln -s loop loop
mkfifo pipe
for name in missing/p.png folder loop pipe thread.cloud/p.png new.model/p.png /dev/full; do
  rm -f new.model
  expect_exit 2 fit thread.cloud -o new.model --preview $name
  cmp new.model plain.model
  cmp out report
  sed '$d' err | cmp - warnings
  tail -n 1 err | grep -qF "\"$name\""
done

# The description and the model are known by any of their names.
cp thread.cloud old.cloud
for file in thread.cloud ball.model; do
  ln -sf $file symbolic
  ln -f $file hard
  for name in $file folder/../$file "$PWD/$file" symbolic hard; do
    expect_exit 2 fit thread.cloud -o ball.model --preview "$name"
    expect_text err "$name: --preview is the"
    test ! -s out
    cmp thread.cloud old.cloud
    cmp ball.model kept.model
  done
done

# So is a model that isn't there yet.
rm new.model
ln -s . here
for name in new.model folder/../new.model "$PWD/new.model" here/new.model; do
  expect_exit 2 fit ball.cloud -o new.model --preview "$name"
  expect_text err 'same file as --out'
  test ! -e new.model
done

# A link to nothing only shows where it leads once the model is saved.
ln -s new.model ahead
for names in '-o new.model --preview ahead' '-o ahead --preview new.model'; do
  rm -f new.model
  expect_exit 2 fit ball.cloud $names
  expect_text err 'same file as --out'
  cmp new.model ball.model
done
