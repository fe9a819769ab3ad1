#!/bin/sh
# Tries what a simulated machine can't show on the built program, $PROGRAM, in an empty folder.
set -eu

printf 'cat\ntiger\n' > words.txt
cp words.txt original.txt
"$PROGRAM" words.txt > expected
grep -q TIGER expected
"$PROGRAM" --help | grep -q usage

# Standard input may be a file or a pipe.
"$PROGRAM" < words.txt | diff expected -
cat words.txt | "$PROGRAM" | diff expected -

# A list is safe under another name, and when it comes by redirection.
ln -s words.txt link.svg
for arguments in 'words.txt --key link.svg' '--sheet words.txt'; do
  code=0
  "$PROGRAM" $arguments < words.txt 2> errors || code=$?
  test "$code" = 2
  grep -q 'may be a word list' errors
  diff original.txt words.txt
done

# It's also safe when the program can't tell which file its input comes from.
for command in \
  'cat words.txt | "$PROGRAM" --key words.txt' \
  'sort -r words.txt | "$PROGRAM" --key words.txt' \
  '"$PROGRAM" --key words.txt <> words.txt' \
  '{ read -r title; "$PROGRAM" --sheet words.txt; } < words.txt' \
  'echo dog > dog.txt; cat words.txt | "$PROGRAM" dog.txt --banned /dev/stdin --key words.txt'
do
  code=0
  sh -c "$command" 2> errors || code=$?
  test "$code" = 2
  grep -q 'may be a word list' errors
  diff original.txt words.txt
done

# A list is protected before any of it is read.
echo '1. cat' > numbered.txt
code=0
"$PROGRAM" --key numbered.txt < numbered.txt 2> errors || code=$?
test "$code" = 2
grep -q 'may be a word list' errors

# So is one that's written while the program waits for its input. The blank lines overfill the pipe,
# so the copy isn't made until the program has begun to read.
code=0
{ yes '' | head -n 2000000; cp words.txt late.txt; cat words.txt; } |
  "$PROGRAM" --key late.txt 2> errors || code=$?
test "$code" = 2
diff original.txt late.txt

# A picture can go down a pipe.
"$PROGRAM" words.txt --key /dev/stdout | grep -c 'class="answer"' | grep -qx 2

# A puzzle that can't be printed isn't lost in silence.
if [ -w /dev/full ]; then
  code=0
  "$PROGRAM" words.txt > /dev/full 2> errors || code=$?
  test "$code" = 3
  grep -q 'the disk is full' errors
fi

# If either picture has nowhere to go, the other's file isn't touched, made or sent down its pipe.
mkdir pictures
echo '<svg lastweek/>' > pictures/old.svg
ln pictures/old.svg same-file.svg
ln -s new.svg pictures/link.svg
ln -s /dev/stdout piped.svg
ls -A pictures > names

expect_no_change() {
  expected=$1
  shift
  code=0
  "$PROGRAM" words.txt "$@" > printed 2> errors || code=$?
  test "$code" = "$expected"
  test ! -s printed
  test pictures/old.svg -ef same-file.svg
  grep -q lastweek pictures/old.svg
  ls -A pictures | diff names -
}

for good in pictures/old.svg pictures/new.svg pictures/link.svg /dev/stdout piped.svg; do
  for bad in missing/picture.svg pictures; do
    expect_no_change 3 --sheet "$good" --key "$bad"
    expect_no_change 3 --sheet "$bad" --key "$good"
  done
done

if [ -w /dev/full ]; then
  for good in pictures/old.svg pictures/new.svg pictures/link.svg; do
    expect_no_change 3 --sheet "$good" --key /dev/full
    expect_no_change 3 --sheet /dev/full --key "$good"
  done
fi

expect_no_change 3 --sheet missing/picture.svg --key missing/picture.svg
expect_no_change 2 --sheet /dev/stdout --key /dev/stdout
expect_no_change 2 --sheet pictures/old.svg --key same-file.svg
expect_no_change 2 --sheet pictures/new.svg --key pictures/link.svg
expect_no_change 2 --sheet pictures/link.svg --key pictures/new.svg

# One picture can go down a pipe while the other is saved.
for pipe in /dev/stdout piped.svg; do
  rm -f sheet.svg key.svg
  "$PROGRAM" words.txt --sheet "$pipe" --key key.svg | cat > with-sheet
  "$PROGRAM" words.txt --sheet sheet.svg --key "$pipe" > with-key
  cat sheet.svg expected | diff - with-sheet
  cat key.svg expected | diff - with-key
done

"$PROGRAM" words.txt --sheet /dev/fd/3 --key key.svg 3>&1 > printed | diff sheet.svg -
