#!/bin/sh
# Tries a full album and awkward links in the built page, and times "Save picture".
exec python3 "$(dirname "$0")/harness/run.py" album
