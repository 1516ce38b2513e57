#!/bin/sh
# Runs README.md's example with the built program, $PROGRAM, which has to print just what's shown.
set -eu
top=$(dirname "$0")/..
mkdir tmp
ln -s "$PROGRAM" tmp/main
cp -R "$top/example" example

sed -n '/^## An example/,/^## Commands/s/^    //p' "$top/README.md" > shown
[ -s shown ]
sed -n 's/^\$ //p' shown | while read -r command; do
  echo "\$ $command"
  sh -c "$command"
done > printed

diff shown printed
