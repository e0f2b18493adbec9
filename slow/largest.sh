#!/bin/sh
# Runs test/load.py at every limit, which takes a few minutes. PROGRAM is the built server's full path.
PORT="${PORT:-8090}" "$(dirname "$0")/../test/load.py" --largest
