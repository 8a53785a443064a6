#!/bin/sh
# Tries a full album and awkward links in the built page.
exec "$(dirname "$0")/mishaps.py" album
