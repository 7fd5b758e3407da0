#!/bin/sh
# However the two outputs are named, either both are delivered, or the command is refused and no
# file that was there is changed.
set -eu

mkdir folder
ln -s one link
"$PROGRAM" --seed 9 --out want.txt --picture want.svg

# Says which file a name leads to.
file_of() { if [ "$1" = two ]; then echo two; else echo one; fi; }

names="one ./one folder/../one $PWD/one link two"
for before in present missing; do
  for how in saved printed; do
    for letter in $names; do
      for picture in $names; do
        rm -f one two
        if [ $before = present ]; then echo kept > one; echo kept > two; fi

        code=0
        if [ $how = saved ]; then
          "$PROGRAM" --seed 9 --picture "$picture" --out "$letter" 2> err || code=$?
        else
          "$PROGRAM" --seed 9 --picture "$picture" >> "$letter" 2> err || code=$?
        fi

        if [ "$(file_of "$letter")" != "$(file_of "$picture")" ]; then
          test $code = 0 && cmp -s want.svg "$picture" &&
            tail -c "$(wc -c < want.txt)" "$letter" | cmp -s want.txt -
        elif [ $before = present ]; then
          test $code = 2 && test "$(cat one two)" = "$(printf 'kept\nkept')"
        else
          test $code = 2
        fi || {
          echo "letter $how to $letter, picture to $picture, files $before: wrong, with code $code"
          exit 1
        }
      done
    done
  done
done

# A stream can take both, and loses neither.
"$PROGRAM" --seed 9 --picture /dev/stdout | cat > both
cat want.svg want.txt | cmp - both
