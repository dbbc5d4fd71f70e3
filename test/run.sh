#!/bin/sh
# Tests the output and exit codes of the built program, $PROGRAM. It runs in an empty folder.
set -eu

# Runs a command, saves what it prints in the files out and err, and checks its exit code.
expect_exit() {
  expected_code=$1
  shift
  code=0
  "$@" > out 2> err || code=$?
  if [ "$code" != "$expected_code" ]; then
    echo "$*: expected exit code $expected_code, but got $code: $(cat err)"
    exit 1
  fi
}

expect_text() {
  grep -qF -- "$2" "$1" || { echo "expected '$2' in $1, but got: $(cat "$1")"; exit 1; }
}

cat > plan.json <<'END'
{
  "source": {"preset": "mysql"},
  "destination": {"preset": "postgres_csv"},
  "columns": [{"name": "note", "type": "text"}, {"name": "day", "type": "date"}]
}
END
printf '\\N\t2024-02-29\nzero\t0000-00-00\n\t\\N\n' > dump

expect_exit 1 "$PROGRAM" plan.json dump --out result
expect_text out '3 rows: 2 loadable, 1 held'
printf ',2024-02-29\n"",\n' | cmp - result/chunk-000001.dump
printf 'zero\t0000-00-00\n' | cmp - result/held.rows

cat dump | expect_exit 1 "$PROGRAM" plan.json --out piped
diff -r result piped

expect_exit 1 "$PROGRAM" plan.json --out redirected < dump
diff -r result redirected

cat dump | expect_exit 1 "$PROGRAM" plan.json /dev/fd/3 --out substituted 3<&0
diff -r result substituted

mkdir empty
expect_exit 1 "$PROGRAM" plan.json dump --out empty/
diff -r result empty

expect_exit 2 "$PROGRAM" plan.json result/held.rows --out result
diff -r result piped

# An unclosed quote fails the run, though this dump never ends.
sed 's/"mysql"/"mysql_csv"/' plan.json > quoted.json
{ printf 'a,2024-02-29\n"'; yes; } |
  expect_exit 2 "$PROGRAM" quoted.json --out endless --record-bytes 1M
expect_text err 'line 2 is over 1048576 bytes'
test ! -e endless

# The exit code tells of the folder, even if the table can't be printed.
expect_exit 1 sh -c '"$PROGRAM" plan.json dump --out unprinted >&-'
expect_text err "couldn't print the summary"
diff -r result unprinted
head -n 1 dump | expect_exit 0 sh -c '"$PROGRAM" plan.json --out unprinted-whole >&-'
test -s unprinted-whole/chunk-000001.dump

expect_exit 0 "$PROGRAM" --help
expect_text out usage
