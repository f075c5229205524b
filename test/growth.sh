#!/bin/sh
# Checks how work and memory grow, for the costs that costs.stet doesn't prove. `stet eval --cost`
# counts them exactly, so unlike a timing this gives the same answer on a busy machine.
status=0

# Runs a line with n set to a small and a large number, and limits the ratio of their costs. The
# line has to end in true. It can use the helpers in sparse.tests.
check() {
  small=$1 large=$2 limit=$3 line=$4
  echo "$line"
  report=$(stet eval sparse.stet --cost "n = each($small, $large); $line" 2>&1)
  echo "$report" | awk -v limit="$limit" '
    / => true \(all 2 cases\)$/ { is_true = 1 }
    $1 == "cost" { runs++; work[runs] = $4; heap[runs] = $9 }
    END {
      if (!is_true || runs != 2) exit 1
      printf "  work x %.2f, memory x %.2f\n", work[2] / work[1], heap[2] / heap[1]
      exit !(work[2] <= limit * work[1] && heap[2] <= limit * heap[1])
    }' || {
    echo "Expected true, and at most $limit times the cost:"
    echo "$report"
    status=1
  }
}

ignores_length() { check 1000 1000000000000000000 1.1 "$1"; }

# The input grows 64 times, and its logarithm 1.6 times.
is_linear() { check 1024 65536 70 "$1"; }
is_n_log_n() { check 1024 65536 110 "$1"; }

ignores_length 'Vector.new(n, 0, [(900, 1), (5, 2)]).stored_count() == 2'
ignores_length 'long = Vector.new(n, 0, [(5, 2)]); long.concat(long).stored_count() == 2'
ignores_length 'Vector.new(2, 1).concat(Vector.new(n, 0, [(5, 2)])).stored_count() == 3'
ignores_length 'Vector.new(n, 0, [(5, 2)]).rebase().stored_count() == 1'
ignores_length 'v = Vector.new(n, 0, [(0, 2)]); (v.map(x => share_of(6, x)).size catch _ { -1 }) == -1'
ignores_length 'v = Vector.new(n, 0, [(0, 2)]); (v.combine(v, share_of).size catch _ { -1 }) == -1'
ignores_length 'v = Vector<Text>.new(n, "a", [(5, "b")]); v.concat(v).rebase().slice(1, n).count("b") == 1'

# Two sides that store as much as each other cost no more than a merge.
is_linear 'v = counting(n); v.combine_absorbing(v, 0, min).stored_count() == n'
is_linear 'counting(n).rebase().stored_count() == n - 1'
is_linear 'counting(n).concat(Vector.new(2 * n, 7)).background == 7'
is_linear 'counting(n).map(x => x.zero_pad(5)).rebase().stored_count() == n - 1'

is_n_log_n 'Vector.new(n, 0, List.filled_by(n, i => (i * 7919 % n, 1))).stored_count() == n'
is_n_log_n 'counting(n).map(x => share_of(n, x)).background == n'
is_n_log_n 'v = counting(n); v.combine(v, share_of).background == 1'

exit $status
