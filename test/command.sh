#!/bin/sh
# Runs the built program on real files and pipes, and checks each exit status.
set -e

exits_with() {
  expected=$1
  shift
  status=0
  "$PROGRAM" "$@" >out 2>err || status=$?
  test "$status" = "$expected"
}

cat >day.jsonl <<'END'
{"at":"2027-01-05T09:30:00.000Z","terminal":"t","event":"queued","id":"a","prompt":"total","text":"Total dos euros","important":{"amount":[2,3]}}
{"at":"2027-01-05T09:30:00.400Z","terminal":"t","event":"started","id":"a"}
{"at":"2027-01-05T09:30:00.400Z","terminal":"t","event":"word","id":"a","number":1}
{"at":"2027-01-05T09:30:00.600Z","terminal":"t","event":"flushed"}
END

cat >expected <<'END'
Transcript of t, 2027-01-05 (UTC+00:00)
  09:30:00.400 "Total" (total a, cut off by the terminal)
    not heard: "dos euros" (important: amount)
    cause: unexplained; recovery unknown
END

exits_with 0 --show transcripts day.jsonl
diff expected out
test ! -s err

exits_with 0 --show transcripts <day.jsonl
diff expected out

# A line that was torn by a crash is named, and the rest is still reported.
cp day.jsonl torn.jsonl
printf '{"at":"2027-01-05T09:3\377' >>torn.jsonl
exits_with 1 --show transcripts torn.jsonl
diff expected out
grep -q '^heard: torn.jsonl:5: ' err

# So is a word whose start is missing.
grep -v started day.jsonl >unstarted.jsonl
exits_with 1 --show transcripts unstarted.jsonl
diff expected out
grep -q '^heard: unstarted.jsonl:2: ' err

exits_with 2 day.jsonl missing.jsonl
test ! -s out
grep -q 'missing.jsonl' err

exits_with 2 --late-after soon day.jsonl
test ! -s out

# A report that's lost isn't passed off as written.
if test -c /dev/full; then
  status=0
  "$PROGRAM" day.jsonl >/dev/full 2>err || status=$?
  test "$status" = 3
  grep -q 'the report is incomplete' err
fi

exits_with 0 --help
grep -q -e '--episode-gap' out
