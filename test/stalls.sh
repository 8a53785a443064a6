#!/bin/sh
# Stalls the built page, and presses keys between its frames.
exec python3 "$(dirname "$0")/harness/run.py" stalls
