#!/bin/sh
# Builds the library for C++, and runs the C++ tests. It runs in the package's folder.
set -eu

stet build --lib c roadprofile.stet -o dist/c
compile() {
  c++ -std=c++20 -O2 -Wall -Wextra -Werror -Idist/c "hosts/cpp/$1.cpp" dist/c/libroadprofile.a \
    -pthread -o "dist/$1"
}

compile tests
dist/tests

compile logger
dist/logger dist/profile.csv | diff hosts/cpp/logger.expected -
