#!/bin/sh
# Presses keys and the mouse's buttons between the built page's frames.
exec "$(dirname "$0")/mishaps.py" presses
