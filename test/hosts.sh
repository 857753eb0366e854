#!/bin/sh
# Builds the library and its C++ callers, and runs them. It starts in the project's folder.
set -eu

stet build --lib c bundle.stet -o dist/c

compile() {
  name=$1
  shift
  c++ -std=c++17 -Wall -Wextra -Werror "$@" -Idist/c "hosts/cpp/$name.cpp" dist/c/libbundle.a \
    -pthread -o "dist/$name"
}

compile demo
dist/demo > dist/demo.txt
diff hosts/cpp/demo.txt dist/demo.txt

# README.md's example has to print what it says, when it's built by the commands that it gives.
readme_block() { sed -n "/^\`\`\`$1\$/,/^\`\`\`\$/p" README.md | sed '1d;$d'; }
readme_block cpp > dist/example.cpp
readme_block sh | sed '/^stet /d; s| example.cpp| dist/example.cpp|' | sh -e > dist/example.txt
readme_block text | diff - dist/example.txt
test -s dist/example.txt

compile tests -g -fsanitize=address,undefined -fno-sanitize-recover=all
dist/tests

compile large -O2
compile bulk -O2

# These take a while, so they run side by side.
dist/large > dist/large.txt &
plain=$!
dist/large sections > dist/sections.txt &
lettered=$!
dist/bulk
wait $plain
wait $lettered
cat dist/large.txt dist/sections.txt
