#!/bin/sh
# Pauses the built page between its frames, and by taking the focus from its window.
exec python3 "$(dirname "$0")/harness/run.py" pauses
