#!/bin/sh
# Builds the library, and runs the C++ programs that call it. It runs in the package's folder.
set -e

stet build --lib c cutfill.stet -o dist
cc -O2 -c dist/cutfill_rt.c -o dist/cutfill_rt.o

run() {
  c++ -std=c++17 -O2 -Wall -Wextra -Werror -Idist "hosts/cpp/$1.cpp" \
    dist/cutfill_rt.o dist/libcutfill.a -pthread -o "dist/$1"
  "dist/$1"
}

run estimate > dist/estimate.txt
grep -E '^site +645 +1403 +672 +29150 +1650 +28135$' dist/estimate.txt
grep -E '^as drawn +645 +1403 +1403 +758 +0$' dist/estimate.txt
grep -E '^at subgrade .* 0 +194$' dist/estimate.txt
grep -Fx 'Raise both zones by 0.17 feet' dist/estimate.txt
run interface_test
run size_test
