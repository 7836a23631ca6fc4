#!/bin/sh
# The proofs assume that a user can't duplicate a stamp or change its parts. Only the declaration of
# Stamp stops that, so this checks that the compiler refuses each attempt, and for the right reason.
set -eu
mkdir -p tmp
trap 'rm -f tmp/misuse.stet' EXIT

# Checks a program whose main has the given lines, and expects the report to have the given words.
expect_report() {
  printf 'import itc { Stamp }\n\nfn main() {\n  var stamp = Stamp.seed()\n  %b\n}\n' "$2" \
    > tmp/misuse.stet
  report=$(stet check tmp/misuse.stet 2>&1) || true
  case "$report" in
    *"$1"*) ;;
    *) printf 'Expected "%s" for:\n  %b\n%s\n' "$1" "$2" "$report"; exit 1 ;;
  esac
}

expect_report 'check: passed' 'var twin = stamp.fork()\n  twin.event()\n  stamp.event()'
expect_report 'error: use-after-move' 'var twin = stamp\n  twin.event()\n  stamp.event()'
expect_report 'error: unmet-trait' 'var twin = copy stamp\n  twin.event()\n  stamp.event()'
expect_report 'error: private-field' 'stamp.version = itc.Version.empty()'
expect_report 'error: private-field' 'stamp.ownership.share = :whole'

# A report can be copied, so it mustn't do anything that an owner can.
reported='var report = stamp.report()\n  stamp.event()\n '
expect_report 'check: passed' "$reported report = [report, report][1]\n  _ = report.version"
expect_report 'error: unknown-member' "$reported report.event()"
expect_report 'error: unknown-member' "$reported _ = report.fork()"
expect_report 'error: edit-exact' "$reported stamp.join(edit report)"
expect_report 'error: private-field' "$reported report.version = stamp.version"
expect_report 'error: private-field' "$reported report.ownership.share = :nothing"
