#!/bin/sh
# README.md's first program has to print what it says, and to work when two callers run it at once.

set -e
mkdir -p tmp/first
trap 'rm -rf tmp/first' EXIT

awk '/^```stet/ { is_in = 1; next } /^```/ { exit } is_in' README.md |
  sed 's#acme/teams#teams#' > tmp/first/main.stet
expected=$(sed -n 's#.*Console.print.*// ##p' tmp/first/main.stet)

sed '/^fn main/,$d; s/^import cores/&\nimport tasks/' tmp/first/main.stet > tmp/first/twice.stet
cat >> tmp/first/twice.stet <<END
fn main() {
  with teams.Pool = teams.new<Routine>(4) {
    teams.serve(count => cores.each(count, teams.work<Routine>), (caller: Caller<Routine>) => {
      for _ in 0..1000 {
        tasks.each_index(2, _ => {
          sums = caller.run(Request { preferred: 2 }, :sum_table(100))
          if sums.sum() != $expected { panic("a caller got the wrong sum") }
        })
      }
    })
  }
}
END

printed=$(stet run tmp/first/main.stet)
if [ "$printed" != "$expected" ]; then
  echo "it printed $printed, and not $expected"
  exit 1
fi

stet run tmp/first/twice.stet
