# What the scripts that hold a benchmark to its answers share. They read it in with `.`.

# Takes a time limit in seconds, the name of a program in bench/, and its argument if it has one.
# The answers that it has to print are on standard input.
expect_answers() {
  limit=$1 bench=$2
  shift 2
  expected=$(cat)
  program=tmp/test_$(basename "$0" .sh)
  stet build "bench/$bench.stet" -o "$program" > /dev/null
  answers=$(timeout "$limit" "$program" "$@")
  if [ "$answers" != "$expected" ]; then
    printf 'the answers of bench/%s.stet have changed:\n%s\n' "$bench" "$answers" >&2
    exit 1
  fi
}
