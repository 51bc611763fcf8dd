#!/bin/sh
set -e
stet build tests/full_size.stet -o tmp/full_size
tmp/full_size
