#!/bin/sh
# Builds the library for C, and runs its C callers. It runs in the package's folder.
set -eu

stet build --lib c dock.stet -o dist/c

compile() {
  source=$1
  shift
  cc -Wall -Wextra -Werror "$@" -iquote dist/c "$source" dist/c/dock_rt.c dist/c/libdock.a \
    -pthread -lm -o "dist/$(basename "$source" .c)"
}

compile hosts/c/tests.c -g -fsanitize=address,undefined -fno-sanitize-recover=all
dist/tests

compile hosts/c/viewer.c -g -fsanitize=address,undefined -fno-sanitize-recover=all
dist/viewer dist/maneuver.svg > dist/report.txt
diff hosts/c/viewer.expected dist/report.txt
python3 -c 'import xml.dom.minidom as dom; dom.parse("dist/maneuver.svg")'

# Prints README.md's code block in one language.
readme_block() {
  sed -n '/^```'"$1"'$/,/^```$/p' README.md | sed '1d;$d'
}

readme_block c > dist/example.c
compile dist/example.c -g -fsanitize=address,undefined -fno-sanitize-recover=all
dist/example > dist/example.txt
readme_block text | diff - dist/example.txt

compile hosts/c/large.c -O2
dist/large
