#!/bin/sh
# What only a real shell and real files can show about --family.
set -eu

kindly() { "$PROGRAM" "$@"; }

cat > ours <<'END'
augusta: O'Neil
vivienne: Zoë
otto: D’Arcy, she
pip: İpek, she
END

# The last line, run as printed, gives the same letter.
for file in "Priya's family" '$HOME *' '~' '#1' '-x' 'a\b' 'für' "$(printf 'f\374r')"; do
  cp ours "./$file"
  kindly --family="$file" > first
  eval "$(tail -n 1 first)" | cmp - first
done

# However it's named, the family file isn't written to.
cp ours kept
ln -s ours link
ln ours twin
for name in ours "$PWD/ours" link twin; do
  for output in "--out '$name' --picture new" "--picture '$name' --out new" ">> '$name'" \
    "--guests --out '$name'" "--guests >> '$name'" "--guests --out /dev/stdout >> '$name'"; do
    code=0
    eval "kindly --family ours $output" 2> err || code=$?
    test $code = 2
    grep -q 'family file' err
    test ! -e new
    cmp kept "$name"
  done
done

# Nor is it told of its own refusal.
code=0
kindly --family ours --guests >> ours 2>&1 || code=$?
test $code = 2
cmp kept ours

# That goes for every kind of error, and the exit code is what it would have been.
echo 'nonsense' > bad
while read -r want file options; do
  cp "$file" before
  code=0
  kindly --family "$file" $options > first 2>> "$file" || code=$?
  test $code = "$want"
  cmp before "$file"
done <<'END'
2 bad
2 ours nobody
2 ours --out both --picture both
2 ours --guests --picture new
2 link --out /dev/stderr
1 twin --out nowhere/letter
0 ours --seed 1
END

# The fullest table, with the longest names, from a file that's mostly comments.
python3 - > large <<'END'
print("nell: Priya\naugusta: O'Shaughnessy-Y\nvivienne: " + "Ж" * 15)
print("# and so on\n" * 200_000)
guests = "otto lucian pip ida dolores felix ambrose prudence juno barnaby".split()
for guest in guests:
    print(f"{guest}: Dr. {guest.rjust(15, 'W')}, she, {'goes on and on ' * 2000}")
END
kindly --seed 1 --family large --picture table.svg > first
eval "$(tail -n 1 first)" | cmp - first
python3 -c 'import xml.dom.minidom; xml.dom.minidom.parse("table.svg")'
