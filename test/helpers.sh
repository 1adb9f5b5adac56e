# What the shell scripts share. Each runs in an empty folder, with the built tool as $PROGRAM.

# Runs the tool. Its exit code goes to the file `code`, since a pipeline would hide it.
tool() {
  code=0
  "$PROGRAM" "$@" || code=$?
  echo $code > code
}

# Takes an exit code and the tool's arguments. What it prints goes to the files `out` and `err`.
expect_exit() {
  expected_code=$1
  shift
  tool "$@" > out 2> err
  test "$(cat code)" = "$expected_code" ||
    { echo "$*: expected exit code $expected_code, but got $(cat code): $(cat err)"; exit 1; }
}

# Takes a command that calls `tool`, files with what it should leave in `out` and `err`, and its
# exit code if that isn't 0.
expect_streams() {
  : > out
  : > err
  eval "$1"
  test "$(cat code)" = "${4:-0}" && cmp out "$2" && cmp err "$3" || { echo "after $1"; exit 1; }
}

# Takes a file, and some text that it should contain.
expect_text() {
  grep -qF -- "$2" "$1" || { echo "expected '$2' in $1, but got: $(cat "$1")"; exit 1; }
}

# Takes a file with a fit's report, and a limit for both of its errors.
expect_rms_at_most() {
  awk -v limit="$2" '$3 == "rms" { lines++; if ($4 > limit) bad = 1 }
    END { exit bad || lines != 2 }' "$1" || { echo "the fit is poor: $(cat "$1")"; exit 1; }
}
