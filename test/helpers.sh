# What the scripts share. Each runs in an empty folder, and $PROGRAM is the built program.

# A script may lower this. It's how many seconds `expect_exit` gives a command.
time_limit=30

# expect_exit CODE ARGUMENTS...
# Runs the program, saves what it prints in the files out and err, and checks its exit code.
expect_exit() {
  expected_code=$1
  shift
  code=0
  timeout "$time_limit" "$PROGRAM" "$@" > out 2> err || code=$?
  if [ "$code" != "$expected_code" ]; then
    echo "$*: expected exit code $expected_code, but got $code: $(cat err)"
    exit 1
  fi
}

# expect_text FILE TEXT
expect_text() {
  grep -qF -- "$2" "$1" || { echo "expected '$2' in $1, but got: $(cat "$1")"; exit 1; }
}

# expect_count COUNT PATTERN
# Checks how many lines of the file out match.
expect_count() {
  count=$(grep -c "$2" out) || true
  [ "$count" = "$1" ] || { echo "expected $1 lines with '$2', but got $count"; exit 1; }
}

# batch NAME=VALUE...
# Prints a batch, with these settings in place of the defaults on the last line below. The rows
# cycle through that many people and weights. At the end of a device, an address or a call ID, #
# stands for the row's number.
batch() {
  awk 'function numbered(cell) { return sub(/#$/, "", cell) ? cell row : cell }
    END {
      print "person,device,address," (call_id ? "call_id," : "") "sequence,weight,expires"
      for (row = 0; row < rows; row++)
        printf "p%d,%s,%s,%s%d,%d,2999-01-01T00:00:00.000Z\n", row % people, numbered(device),
          numbered(address), (call_id ? numbered(call_id) "," : ""), sequence, row % weights
    }' rows=100000 people=1000 device=d# address=sip:# call_id= sequence=1 weights=1 "$@" /dev/null
}
