#!/bin/sh
# Times the code that a host ships. A script in Stet would get a development build, which is several
# times slower, and doesn't fold a fused instruction's steps together.
set -e
stet build tests/speed/main.stet -o tmp/speed
tmp/speed
