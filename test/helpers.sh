# What the scripts in this folder share. It has no #! line, so it isn't run as a test.

# Messages go to the script's own standard error, wherever a command's has been sent.
exec 9>&2

# Runs a command, and fails unless it exits with the code $1.
expect_exit() {
  expected_status=$1
  shift
  status=0
  "$@" || status=$?
  if [ $status -ne "$expected_status" ]; then
    echo "$*: exited with $status, and not $expected_status" >&9
    return 1
  fi
}
