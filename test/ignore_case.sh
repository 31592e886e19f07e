#!/bin/sh
# Makes all of texts.py's comparisons with case ignored.
exec python3 "$(dirname "$0")/texts.py" --ignore-case
