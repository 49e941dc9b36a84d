# What the scripts share. It has no #! line, so it isn't run as a test.

# Runs a command, saves what it prints in the files out and err, and checks its exit code.
expect_exit() {
  expected_code=$1
  shift
  code=0
  "$@" > out 2> err || code=$?
  if [ "$code" != "$expected_code" ]; then
    echo "$*: expected exit code $expected_code, but got $code: $(cat err)"
    exit 1
  fi
}

expect_text() {
  grep -qF -- "$2" "$1" || { echo "expected '$2' in $1, but got: $(cat "$1")"; exit 1; }
}

# Runs a command with a redirection, which comes first.
redirected() {
  redirection=$1
  shift
  eval '"$@"' "$redirection"
}

# Takes a file, an exit code and a command. The command must print that file and exit with that
# code, even if its standard error is a full disk, a closed stream or a pipe with no reader.
expect_despite_broken_stderr() {
  expected_file=$1
  exit_code=$2
  shift 2
  mkfifo pipe
  exec 3<> pipe 4> pipe 3<&-
  for broken in '2> /dev/full' '2>&-' '2>&4'; do
    expect_exit "$exit_code" redirected "$broken" "$@"
    diff "$expected_file" out
  done
  exec 4>&-
  rm pipe
}
