#!/bin/sh
# What only a real shell and real files can show about --family.
set -eu

kindly() { "$PROGRAM" "$@"; }

cat > ours <<'END'
augusta: O'Neil
vivienne: Zoë
otto: D’Arcy, she
pip: İpek, she
END

# The last line, run as printed, gives the same letter.
for file in "Priya's family" '$HOME *' '~' '#1' '-x' 'a\b' 'für' "$(printf 'f\374r')"; do
  cp ours "./$file"
  kindly --family="$file" > first
  eval "$(tail -n 1 first)" | cmp - first
done

# However it's named, the family file isn't written to.
cp ours kept
ln -s ours link
ln ours twin
for name in ours "$PWD/ours" link twin; do
  for output in "--out '$name' --picture new" "--picture '$name' --out new" ">> '$name'"; do
    code=0
    eval "kindly --family ours $output" 2> err || code=$?
    test $code = 2
    test ! -e new
    cmp kept "$name"
  done
done
