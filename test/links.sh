#!/bin/sh
# Changes real files and links under the built program, $PROGRAM. It runs in an empty folder.
set -e

# Keeps what's printed before the next prompt in $answer.
await_prompt() {
  answer=
  while IFS= read -r line <&4; do
    case $line in
      Round*) return ;;
      "Can't save"* | Saving*) answer=$line ;;
    esac
  done
  exit 1
}

start() {
  mkfifo typed printed
  timeout 60 "$PROGRAM" "$@" < typed > printed &
  exec 3> typed 4< printed
  rm typed printed
  await_prompt
}

# Types a line, and expects this to be said about saving.
say() {
  printf '%s\n' "$1" >&3
  await_prompt
  test "$answer" = "$2" || { echo "After $1: $answer"; exit 1; }
}

finish() {
  exec 3>&-
  cat <&4 > /dev/null
  wait $!
}

# A file is still known once the link that it was saved by is gone.
start --town 7 --play both --save a
ln -s a l
cp a old
say 'save l' 'Saving to l.'
say 'c2 -' ''
cp a new
rm l
cp old a
say 'save a' "Can't save to a: it already exists."
cmp a old
cp new a
say 'save a' 'Saving to a.'
finish

# A removed file is made again through a link, but no other broken link is followed.
rm a
cp old a
ln -s "$PWD/a" l
ln -s nowhere broken
start --load l --save l
say 'c2 -' ''
rm a
say 'c1 -' ''
test "$(tail -n 1 a)" = 'C1 -'
rm a
say 'save broken' "Can't save to broken: it already exists."
say 'save l' 'Saving to l.'
test -L l
test -f a
test ! -e nowhere
finish

# Saving goes on if the working folder is renamed, whether or not its name is text.
for folder in plain "$(printf 'caf\351')"; do
  mkdir "$folder"
  cd "$folder"
  start --town 7 --play both --save a
  say 'c2 -' ''
  mv "../$folder" "../$folder.moved"
  cp a copy
  mv copy a
  say 'c1 -' ''
  test "$(tail -n 1 a)" = 'C1 -'
  finish
  cd -P ..
done

# It also goes on if a folder above is renamed, for a file that was saved or only loaded.
rm new
mkdir -p top/here
cd top/here
start --town 7 --play both --save ../a
say 'c2 -' ''
mv ../../top ../../new
say 'c1 -' ''
test "$(tail -n 1 ../a)" = 'C1 -'
say 'save ../a' 'Saving to ../a.'
finish
start --load ../a
say 'c2 /' ''
mv ../../new ../../newer
say 'save ../a' 'Saving to ../a.'
finish
cd -P ../..
test "$(tail -n 1 newer/a)" = 'C2 /'

# A file that moves is still saved if its link follows.
cp old a
ln -sf a l
start --load l --save l
say 'c2 -' ''
mv a b
ln -sf b l
say 'c1 -' ''
test "$(tail -n 1 b)" = 'C1 -'
test -L l
finish

# It's the same file if it's only touched. A copy isn't, even with its times, and even if the disk
# gives it the number of the removed original. That holds for an earlier file too.
for later in l other; do
  rm b
  cp old a
  ln -sf a l
  start --load l --save l
  touch -t 200001010000 a
  mv a b
  ln -sf b l
  say 'c2 -' ''
  say "save $later" "Saving to $later."
  cp -p b backup
  rm b
  cp -p backup b.restored
  ln -sf b.restored l
  say 'save l' "Can't save to l: it already exists."
  finish
  mv b.restored b
done

# A moved file that none of its old names leads to is left alone.
mkdir saves
start --town 7 --play both --save saves/a
mv saves kept
say 'c2 -' "Can't save to saves/a: no such file or folder."
say 'save kept/a' "Can't save to kept/a: it already exists."
finish
cmp kept/a old
