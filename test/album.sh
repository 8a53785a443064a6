#!/bin/sh
# Tries a full album and awkward links in the built page, and times "Save picture".
exec "$(dirname "$0")/mishaps.py" album
