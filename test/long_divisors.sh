#!/bin/sh
set -e
stet build tests/long_divisors.stet -o tmp/long_divisors
tmp/long_divisors
