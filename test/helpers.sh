# What the scripts share. It doesn't begin with #!, so it isn't run as a test.

# Checks that the file $1 has the text $2. A report can be huge, so only its end is shown.
expect_text() {
  grep -qF -- "$2" "$1" || { echo "expected '$2' in $1, which ends: $(tail -n 5 "$1")"; exit 1; }
}
