#!/bin/sh
set -e
stet build tests/long_without_floats.stet -o tmp/long_without_floats
tmp/long_without_floats
