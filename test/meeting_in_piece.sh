#!/bin/sh
# A piece can't meet its own team: each way of writing that has to be refused by the compiler.

mkdir -p tmp/misuse
trap 'rm -rf tmp/misuse' EXIT

# Checks a job whose loop has $1 as its body.
check() {
  cat > tmp/misuse/main.stet <<END
import teams { Member, Request }

pub data Misuse {}

pub Misuse is teams.Job {
  Value = ()
  Problem = ()

  fn run(self, edit member: Member<Misuse>) {
    member.each_piece(1, 1, (edit piece) => if piece.first > 0 { $1 })
  }
}
END
  stet check tmp/misuse/main.stet > tmp/misuse/report 2>&1
}

fail() {
  echo "$1"
  cat tmp/misuse/report
  exit 1
}

# Expects the body $2 to be refused with the error $1.
refused() {
  if check "$2"; then fail "a piece can call $2"; fi
  grep -q "error: $1" tmp/misuse/report || fail "$2 was refused for the wrong reason"
}

check '_ = piece.run(Request { preferred: 2 }, Misuse {})' || fail "a piece can't ask for a team"
for call in 'barrier()' 'share(())' 'split(0, (edit _) => {})' 'each_piece(1, 1, (edit _) => {})'; do
  refused edit-overlap "_ = member.$call"
  refused unknown-member "_ = piece.$call"
  refused private-field "_ = piece.member.$call"
done
