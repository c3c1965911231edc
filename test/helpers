# What the scripts in this folder share. It has no #! line, so it isn't run as a test.

# Runs a command, which has to print just what's on standard input.
expect_output() {
  cat > expected
  "$PROGRAM" "$@" > out 2>&1
  diff expected out
}
