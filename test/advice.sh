#!/bin/sh
# Takes Hester's advice in a real shell, at the fullest table, with the longest names.
set -eu

kindly() { "$PROGRAM" "$@"; }

python3 - > ours <<'END'
print("augusta: O'Shaughnessy-Y\nvivienne: " + "Ж" * 15)
for guest in "otto lucian pip ida dolores felix ambrose prudence juno barnaby".split():
    print(f"{guest}: Dr. D'{guest.rjust(13, 'W')}, she")
END

followed=0
for seed in $(seq 60); do
  kindly --seed "$seed" --family ours > letter
  pair=$(tr '\n' ' ' < letter | sed -n \
    -e 's/.* if \([^ ]*\) and \([^ ]*\) had changed places.*/"\1" "\2"/p' \
    -e 's/.* start by swapping \([^ ]*\) and \([^ ]*\)\. .*/"\1" "\2"/p')
  if [ -z "$pair" ]; then continue; fi
  eval "$(tail -n 1 letter) --swap $pair" | grep -q 'Keep the seating plan'
  followed=$((followed + 1))
done

test $followed -ge 10
