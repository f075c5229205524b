#!/bin/sh
# Checks that each call's work and memory grow as README.md says. `stet eval --cost` counts them
# exactly, so unlike a timing this gives the same answer on a busy machine.
status=0

# Runs a setup and then a condition, with n set to a small and a large number. The condition has to
# be true, and what it adds to the setup's cost may only grow by a limited factor. Both can use the
# functions in helpers.tests.
check() {
  small=$1 large=$2 limit=$3 setup=$4 condition=$5
  echo "$condition"
  report=$(printf 'n = each(%s, %s); %s; n\n  %s\n' "$small" "$large" "$setup" "$condition" |
    stet eval helpers.tests --cost 2>&1)

  # The first two costs are the setup's, and the other two include the condition. Memory is a peak,
  # which the setup may already have reached, so the large run may add that factor times the small
  # run's whole peak.
  echo "$report" | awk -v limit="$limit" '
    / => true \(all 2 cases\)$/ { is_true = 1 }
    $1 == "cost" { runs++; work[runs] = $4; heap[runs] = $9 }
    END {
      if (!is_true || runs != 4) exit 1
      small = work[3] - work[1]
      large = work[4] - work[2]
      printf "  work %d and %d, bytes %d and %d\n", small, large, heap[3], heap[4]
      exit !(large <= limit * small && heap[4] <= heap[2] + limit * heap[3])
    }' || {
    echo "Expected true, and at most $limit times the cost:"
    echo "$report"
    status=1
  }
}

# The entries stay the same, in a vector of size n.
ignores_length() {
  check 1000 1000000000000000000 1.1 'v = Vector.new(n, 0, [(0, 2), (900, 3)])' "$1"
}

# v has n entries, and few has two. n grows 64 times, and its logarithm 1.6 times.
grows_by() {
  check 1024 65536 "$1" 'v = counting(n); few = Vector.new(n, 0, [(n / 3, 1), (n - 2, 1)])' "$2"
}

is_constant() { grows_by 1.1 "$1"; }
is_logarithmic() { grows_by 2 "$1"; }
is_linear() { grows_by 70 "$1"; }
is_n_log_n() { grows_by 110 "$1"; }

ignores_length 'Vector.new(n, 0, [(900, 1), (5, 2)]).stored_count() == 2'
ignores_length 'v.get(n - 1) == 0 and v.count(0) == n - 2 and v.pairs().size == 2'
ignores_length 'v.slice(1, n).stored_count() == 1'
ignores_length 'v.gather([n - 1, 900]).stored_count() == 1'
ignores_length 'v.concat(v).stored_count() == 4'
ignores_length 'Vector.new(2, 1).concat(v).stored_count() == 4'
ignores_length 'v.map(x => x + 1).stored_count() == 2'
ignores_length 'v.combine(v, max) == v'
ignores_length 'v.combine_absorbing(v, 0, min) == v and v.combine_absorbing(v, 9, max) == v'
ignores_length 'v.rebase() == v'
ignores_length 'v.total() == 5 and v.lowest() == (1, 0) and v.highest() == (900, 3)'
ignores_length '(v.map(x => share_of(6, x)).size catch _ { -1 }) == -1'
ignores_length '(v.combine(v, share_of).size catch _ { -1 }) == -1'
ignores_length 'texts = v.map(x => "{x}"); texts.concat(texts).rebase().slice(1, n).count("3") == 1'
ignores_length 'var w = copy v; w.set(n - 1, 1); w.scatter([(n - 2, 1)]); w.stored_count() == 4'
ignores_length 'var w = copy v; w.accumulate([(n - 1, 1)], max); w.stored_count() == 3'
ignores_length 'var w = copy v; w.fill(1, n, 0); w.stored_count() == 1'
ignores_length 'var w = copy v; w.paste(1, v.slice(0, n - 1)); w.stored_count() == 3'

# Nor do short gaps between the entries cost anything.
spaced='v = Vector.new(100 * n, 0, List.filled_by(100, i => (i * n, 1)))'
check 2 500 1.1 "$spaced" 'v.concat(v).rebase().stored_count() == 200'

is_constant 'v.stored_count() == n'
is_logarithmic 'v.get(n / 2) == n / 2 + 1'
is_logarithmic 'v.gather([n - 1, n / 2]).stored_count() == 2'
is_logarithmic 'v.slice(n / 2, n / 2 + 2).stored_count() == 2'

# Only the sparser side is visited, whichever side that is, and whether or not the other absorbs.
is_logarithmic 'few.combine_absorbing(v, 0, min) == few'
is_logarithmic 'v.combine_absorbing(few, 0, min) == few'
with_ones='v = Vector.from_list(List.filled(n, 3), 1); few = Vector.new(n, 0, [(n - 2, 1)])'
check 1024 65536 2 "$with_ones" 'few.combine_absorbing(v, 0, min) == few'
check 1024 65536 2 "$with_ones" 'v.combine_absorbing(few, 0, min) == few'

# With 128 entries on the sparser side, log(m / n) goes from 3 to 9.
spread='v = counting(n); few = Vector.new(n, 0, List.filled_by(128, i => (i * (n / 128), 1)))'
check 1024 65536 3 "$spread" 'few.combine_absorbing(v, 0, min) == few'
check 1024 65536 3 "$spread" 'v.combine_absorbing(few, 0, min) == few'

# Two sides that store as much as each other cost no more than a merge.
is_linear 'v.combine_absorbing(v, 0, min).stored_count() == n'
is_linear 'v.combine_absorbing(few, -1, max).stored_count() == n'
is_linear 'Vector.from_list(v.to_list(), 1).stored_count() == n - 1'
is_linear 'v.count(1) == 1 and v.pairs().size == n'
is_linear 'v.slice(1, n).stored_count() == n - 1'
is_linear 'v.concat(Vector.new(2 * n, 7)).background == 7'
is_linear 'v.map(x => x + 1).stored_count() == n'
is_linear 'v.combine(v, max).stored_count() == n'
is_linear 'v.rebase().stored_count() == n - 1'
is_linear 'v.map(x => x.zero_pad(5)).rebase().stored_count() == n - 1'
is_linear 'v.total() == n * (n + 1) / 2 and v.lowest() == (0, 1) and v.highest() == (n - 1, n)'
is_linear 'v.concat(few).lowest() == (n, 0)'

is_n_log_n 'Vector.new(n, 0, List.filled_by(n, i => (i * 7919 % n, 1))).stored_count() == n'
is_n_log_n 'v.gather(List.filled_by(n, i => i * 7919 % n)).stored_count() == n'
is_n_log_n 'v.map(x => share_of(n, x)).background == n'
is_n_log_n 'v.combine(v, share_of).background == 1'

# w and the draft d store the first n of their 2n positions, and there are n scattered pairs. d has
# its own copy of w, which would otherwise be made only for a condition that uses w.
write_grows_by() {
  setup='var w = counting(n).concat(Vector.new(n, 0)); var d = (copy w).draft()'
  setup="$setup; pairs = List.filled_by(n, i => (i * 7919 % (2 * n), -1))"
  check 1024 65536 "$1" "$setup" "$2"
}

write_grows_by 2 'w.set(1, -1); w.get(1) == -1'
write_grows_by 2 'd.set(0, 0); d.set(n, 1); d.get(0) == 0'
write_grows_by 70 'w.set(0, 0); w.stored_count() == n - 1'
write_grows_by 70 'w.scatter([(0, 0)]); w.stored_count() == n - 1'
write_grows_by 70 'w.fill(1, 2 * n, 7); w.stored_count() == 2 * n'
write_grows_by 70 'w.fill(0, n / 2, 0); w.stored_count() == n / 2'
write_grows_by 70 'w.paste(n / 2, counting(n)); w.stored_count() == n + n / 2'
write_grows_by 110 'for (p, x) in pairs { d.set(p, x) }; d.finish().count(-1) == n'
write_grows_by 110 'w.scatter(pairs); w.count(-1) == n'
write_grows_by 110 'w.accumulate(pairs, min); w.count(-1) == n'

# The background is stored once, so no call may pay for it again at each entry or position. Here it
# grows 16 times along with the entries, and such a call's cost would grow 256 times.
pays_for_background_once() {
  setup='big = List.filled(n, 0)'
  setup="$setup; evens = Vector.new(2 * n, big, List.filled_by(n, i => (2 * i, [i].list())))"
  setup="$setup; odds = Vector.new(2 * n, big, List.filled_by(n, i => (2 * i + 1, [i].list())))"
  setup="$setup; small = Vector.new(2 * n, [-1].list(), odds.pairs())"
  check 500 8000 24 "$setup" "$1"
}

pays_for_background_once 'Vector.new(2 * n, big, evens.pairs()) == evens'
pays_for_background_once 'Vector.from_list(small.to_list(), big).rebase() == small'
pays_for_background_once 'evens.count(big) == n and small.count(big) == 0'
pays_for_background_once 'evens.slice(1, 2 * n).stored_count() == n - 1'
pays_for_background_once 'evens.gather(List.filled_by(2 * n, p => p)) == evens'
pays_for_background_once 'evens.concat(odds).stored_count() == 2 * n'
pays_for_background_once 'Vector.from_list(small.to_list(), big).concat(small).size == 4 * n'
pays_for_background_once 'evens.rebase() == evens'
pays_for_background_once 'evens.highest() == (2 * n - 2, [n - 1].list())'
pays_for_background_once 'evens.slice(2, 2 * n).lowest() == (1, big)'
pays_for_background_once 'evens.map(x => x.size).stored_count() == n'
pays_for_background_once 'evens.combine(odds, (a, b) => a.size - b.size).stored_count() == 2 * n'
pays_for_background_once 'evens.combine(odds, (a, b) => share_of(n, a.size - b.size)).size == 2 * n'
pays_for_background_once 'evens.combine_absorbing(odds, big, (a, _) => a).stored_count() == 0'
pays_for_background_once 'evens.combine_absorbing(small, big, (a, _) => a) == evens'
pays_for_background_once 'small.combine_absorbing(evens, big, (_, b) => b) == evens'
pays_for_background_once 'evens.combine_absorbing(small, small.background, (_, b) => b) == small'
pays_for_background_once \
  'var w = copy evens; for (p, x) in evens.pairs() { w.set(p, x) }; w == evens'
pays_for_background_once 'var w = copy evens; w.scatter(odds.pairs()); w.stored_count() == 2 * n'
pays_for_background_once 'var w = copy evens; w.accumulate(odds.pairs(), (_, b) => b); w != evens'
pays_for_background_once 'var w = copy evens; w.fill(0, 2 * n, big); w.stored_count() == 0'
pays_for_background_once 'var w = copy evens; w.paste(0, odds); w == odds'
pays_for_background_once 'var w = copy evens; w.paste(0, small); w.stored_count() == 2 * n'

exit $status
