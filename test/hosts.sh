#!/bin/sh
# Builds the library for C, and runs its C callers. It runs in the package's folder.
set -eu

stet build --lib c dock.stet -o dist/c

compile() {
  name=$1
  shift
  cc -Wall -Wextra -Werror "$@" -iquote dist/c "hosts/c/$name.c" dist/c/dock_rt.c dist/c/libdock.a \
    -pthread -lm -o "dist/$name"
}

compile tests -g -fsanitize=address,undefined -fno-sanitize-recover=all
dist/tests

compile viewer -g -fsanitize=address,undefined -fno-sanitize-recover=all
dist/viewer dist/maneuver.svg > dist/report.txt
diff hosts/c/viewer.expected dist/report.txt
python3 -c 'import xml.dom.minidom as dom; dom.parse("dist/maneuver.svg")'

compile large -O2
dist/large
