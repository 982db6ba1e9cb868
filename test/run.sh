#!/bin/sh
# Runs the built program, $PROGRAM, in an empty folder.
set -eu

printf 'home,weight,owner,name,email\n1 Elm,2,ann,Ann,\n2 Elm,3,bo,Bo,\n' > roll.csv
echo '{"title": "Vote", "from": "vote@elm.test", "closes": "2999-01-01T00:00:00Z",
  "motions": [{"id": "roof", "text": "Replace the roof.", "quorum": "50%"}]}' > plan.json

mkdir -m 755 vote
"$PROGRAM" open vote --plan plan.json --roll roll.csv
"$PROGRAM" record vote ann 'roof: yes'
"$PROGRAM" status vote | grep 'short by 1'
ls -l vote/journal | grep '^-rw-------'
