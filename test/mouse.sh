#!/bin/sh
# Holds several of the mouse's buttons at once, in the built page.
exec python3 "$(dirname "$0")/harness/run.py" mouse
