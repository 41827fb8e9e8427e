# The checks that the scripts share. It has no #! line, so it isn't run as a test itself.

fail() {
  echo "$1"
  exit 1
}

# Runs a command, saves what it prints in the files out and err, and checks its exit code.
expect_exit() {
  expected_code=$1
  shift
  code=0
  "$@" > out 2> err || code=$?
  [ "$code" = "$expected_code" ] ||
    fail "$*: expected exit code $expected_code, but got $code: $(head err)"
}

# Expects the file $1 to have the text $2.
expect_text() {
  grep -qF -- "$2" "$1" || fail "expected '$2' in $1, but got: $(head "$1")"
}

# Expects the last command to have printed $1 as a whole line.
expect_line() {
  grep -qxF -- "$1" out || fail "expected the line '$1', but got: $(head -n 2 out)"
}

# Expects the last command to have printed just $1 lines that match the pattern $2.
expect_count() {
  count=$(grep -cE -- "$2" out || true)
  [ "$count" = "$1" ] || fail "expected $1 lines like '$2', but got $count"
}
