#!/bin/sh
# Sets up a folder with the built program, $PROGRAM. It runs in an empty folder.
set -eu

[ "$("$PROGRAM" init shared --format 1)" = "set up at format 1" ]
[ "$("$PROGRAM" status shared)" = "format 1" ]
"$PROGRAM" --help | grep -q usage
