# The shell scripts read this in. It has no #! line, so it isn't run as a test itself.

# Runs a command, saves what it reports in error.txt, and fails unless it exits with the given code.
expect_exit() {
  expected=$1
  shift
  code=0
  "$@" 2> error.txt || code=$?
  if [ "$code" != "$expected" ]; then
    echo "expected exit code $expected, but got $code from: $*" >&2
    return 1
  fi
}
