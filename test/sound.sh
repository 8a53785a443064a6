#!/bin/sh
# Counts the tones that the built page starts.
exec python3 "$(dirname "$0")/harness/run.py" sound
