#!/bin/sh
# Wipes the built page's canvases, as a browser does when its GPU restarts.
exec python3 "$(dirname "$0")/harness/run.py" wipes
