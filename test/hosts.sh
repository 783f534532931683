#!/bin/sh
# Builds the library for C++, and runs the programs in hosts/cpp. It starts in the package's folder.
set -eu

stet build --lib c iceline.stet -o dist/c

compile() {
  c++ -std=c++20 -O2 -Wall -Wextra -Werror -Idist/c -Ihosts/cpp "$1" \
    dist/c/libiceline.a -pthread -o "dist/$(basename "$1" .cpp)"
}

compile hosts/cpp/tests.cpp
dist/tests

compile hosts/cpp/storm.cpp
dist/storm > dist/storm.txt
diff hosts/cpp/storm.txt dist/storm.txt

# README.md's program has to print what README.md says it does.
readme_block() { sed -n "/^\`\`\`$1\$/,/^\`\`\`\$/p" README.md | sed '1d;$d'; }
readme_block cpp > dist/first.cpp
compile dist/first.cpp
dist/first > dist/first.txt
readme_block text | diff - dist/first.txt

compile hosts/cpp/long_line.cpp
dist/long_line 240
dist/long_line 240 0.0125  # These cuts come to the limit of 1%.

compile hosts/cpp/long_study.cpp
dist/long_study 10 2
dist/long_study 1 2
dist/long_study 1000
