#!/bin/sh
# Gives the household file and --out every pair of names for one file, on a real disk.
set -e

mkdir folder
echo 'tea | Mum' > home.txt
cp home.txt typed.txt
ln -s home.txt soft.txt
ln -s ../soft.txt folder/softer.txt
ln -s . here
ln home.txt hard.txt
set -- home.txt ./home.txt "$PWD/home.txt" folder/../home.txt here/home.txt soft.txt \
  folder/softer.txt hard.txt

for household in "$@" /dev/stdin; do
  for out in "$@"; do
    for story in '' --story; do
      code=0
      "$PROGRAM" -s 7 -b 1 $story --household "$household" --out "$out" Mum Dad \
        < home.txt > printed.txt 2> told.txt || code=$?
      if [ $code != 2 ] || [ -s printed.txt ] || ! grep -q -e --out told.txt \
        || ! cmp -s home.txt typed.txt || ! cmp -s hard.txt typed.txt; then
        echo "--household $household --out $out $story exited with $code, and said:"
        cat told.txt
        exit 1
      fi
    done
  done
done

# Any other file is replaced, even one with the same name and facts, and pipes work at both ends.
"$PROGRAM" -s 7 -b 1 --household home.txt Mum Dad > map.svg
cp home.txt folder/home.txt
"$PROGRAM" -s 7 -b 1 --household home.txt --out folder/home.txt Mum Dad
cmp folder/home.txt map.svg
cat home.txt | "$PROGRAM" -s 7 -b 1 --household /dev/stdin --out /dev/stdout Mum Dad | cmp - map.svg
