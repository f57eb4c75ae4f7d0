#!/bin/sh
# Builds the library for C++, and runs the C++ tests. It runs in the package's folder.
set -eu

stet build --lib c roadprofile.stet -o dist/c
compile() {
  c++ -std=c++20 -O2 -Wall -Wextra -Werror -Idist/c "hosts/cpp/$1.cpp" dist/c/libroadprofile.a \
    -pthread -o "dist/$1"
}

mkdir -p dist/tests
for name in profile bumps rig; do
  compile "tests/$name"
  "dist/tests/$name"
done

compile logger
dist/logger dist/profile.csv | diff hosts/cpp/logger.expected -

# With a second file, it also lists the parts. The signal is checked by its ends and its peaks.
{
  dist/logger dist/profile.csv dist/signal.csv | grep '^rig:'
  sed -n '1,2p;$p' dist/signal.csv
  awk -F, 'NR > 1 { if ($3 > front) { front = $3; f = $2 }; if ($4 > rear) { rear = $4; r = $2 } }
    END { printf "%d samples; front %.3f at %.2f s; rear %.3f at %.2f s\n", NR - 1, front, f, rear, r }' \
    dist/signal.csv
} | diff hosts/cpp/signal.expected -

# README.md's examples run as shown. Its `sh` blocks have to print just what its `text` blocks show.
blocks() {
  awk -v kind="$1" -v only="${2:-0}" '
    $0 == "```" { is_in = 0 }
    is_in && (only == 0 || only == count)
    $0 == "```" kind { is_in = 1; count++ }' README.md
}

blocks cpp 1 > dist/example.cpp
blocks cpp 2 | c++ -std=c++20 -fsyntax-only -Idist/c -Ihosts/cpp -x c++ -
blocks sh | sh -e > dist/readme.out
blocks text | diff - dist/readme.out
