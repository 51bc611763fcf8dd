#!/bin/sh
set -e
stet build tests/full_size.stet -o tmp/full_size

# Most processors have only AVX2, and run another copy of the vector code.
stet build tests/full_size.stet --no-avx512 -o tmp/full_size_avx2

status=0
tmp/full_size_avx2 &
tmp/full_size || status=$?
wait $!
exit $status
