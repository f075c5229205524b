#!/bin/sh
# Checks that the compiler refuses the uses that would make a vector disagree with a full list.
mkdir -p tmp/misuse
trap 'rm -r tmp/misuse' EXIT
status=0

# Checks a program whose main has these lines, and expects its report to contain some text. A third
# argument has any declarations.
expect_report() {
  printf 'import sparse { Vector }\n\nfn main() {\n  %s\n}\n%s\n' "$2" "$3" > tmp/misuse/main.stet
  report=$(stet check tmp/misuse/main.stet 2>&1)
  case $report in
    *"$1"*) ;;
    *)
      printf 'Expected "%s" for: %s\n%s\n' "$1" "$2" "$report"
      status=1
      ;;
  esac
}

vector='v = Vector.new(3, 1)'
expect_report 'check: passed' "$vector; _ = v.map(a => a + 9)"

# One call stands for every background position, so a function can't have effects.
expect_report effect-not-allowed "$vector; _ = v.map(a => a + Random.below(9))"
expect_report effect-not-allowed "$vector; _ = v.combine(v, (a, b) => a + b + Random.below(9))"
expect_report effect-not-allowed \
  "$vector; _ = v.combine_absorbing(v, 0, (a, b) => a * b * Random.below(9))"
expect_report capture-edited "$vector; var calls = 0; _ = v.map(a => { calls += 1; a + calls })"

# Nor can one that accumulates, since a call that fails has to leave everything as it was.
accumulate="var $vector; v.accumulate([(0, 1)], (a, b) =>"
expect_report 'check: passed' "$accumulate a + b); _ = v.get(0)"
expect_report effect-not-allowed "$accumulate a + b + Random.below(9)); _ = v.get(0)"

# A float's == would drop -0 beside a background of 0.
expect_report unmet-trait '_ = Vector.new(3, 0.0)'
expect_report unmet-trait "$vector; _ = v.map(a => F64(a))"

# Only integers have a total, and only values with an order have a lowest and a highest. A Real has
# none, since its bits don't sort as its float does.
expect_report 'check: passed' '_ = Vector<u8>.new(3, 1).total(); _ = Vector.new(3, true).lowest()'
for call in total lowest highest; do
  expect_report unmet-trait "_ = Vector.new(3, sparse.Real(1.0)).$call()"
done

# A caller can say that a type of their own counts as an integer, but not that a Real does.
counts='is sparse.Integer { fn as_integer(self) -> i128 { 1 } }'
expect_report 'check: passed' '_ = Vector.new(3, Cents(1)).total()' "type Cents = distinct Int
Cents $counts"
expect_report unmet-trait '_ = Vector.new(3, Cents(1)).total()' 'type Cents = distinct Int'
expect_report unmet-trait '_ = Vector.new(3, sparse.Real(1.0)).total()' "sparse.Real $counts"

exit $status
