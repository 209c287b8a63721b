#!/bin/sh
# Tries the built program, $PROGRAM, on real files. It runs in an empty folder.
set -eu

cat > old.json <<'END'
{"envelopes": [{"name": "Heating", "kind": "everyday", "opening": -30}],
 "allocations": [{"month": "2026-01", "envelope": "Heating", "amount": 100}]}
END
cp old.json original.json

"$PROGRAM" old.json --max-categories 1 --out new.json > report.txt
grep -qF '"allocation": 70.00' new.json

# A link is another name for the old budget, so it can't be the output either.
ln -s old.json soft.json
ln old.json hard.json
for link in soft.json hard.json; do
  code=0
  "$PROGRAM" old.json --max-categories 1 --out "$link" 2> err || code=$?
  [ "$code" = 2 ]
  grep -qF 'names the old budget' err
done
cmp old.json original.json

# A report that can't be written is an error, and the new budget has been saved by then.
if [ -w /dev/full ]; then
  code=0
  "$PROGRAM" old.json --max-categories 1 --out again.json > /dev/full 2> err || code=$?
  [ "$code" = 3 ]
  grep -qF 'the report is incomplete' err
  cmp again.json new.json
fi
