#!/bin/sh
set -e
"$PROGRAM" --help | grep -q usage
"$PROGRAM" 5 3 | grep -q 81/80
