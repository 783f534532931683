#!/bin/sh
# Builds the library for C++, and runs the programs in hosts/cpp. It starts in the package's folder.
set -eu

stet build --lib c iceline.stet -o dist/c

compile() {
  name=$1
  shift
  c++ -std=c++20 -O2 -Wall -Wextra -Werror -Idist/c "$@" "hosts/cpp/$name.cpp" \
    dist/c/libiceline.a -pthread -o "dist/$name"
}

compile tests
dist/tests

compile storm
dist/storm > dist/storm.txt
diff hosts/cpp/storm.txt dist/storm.txt

compile long_line
dist/long_line 240
dist/long_line 240 0.0125  # These cuts come to the limit of 1%.

compile long_study
dist/long_study 10 2
dist/long_study 1 2
dist/long_study 1000
