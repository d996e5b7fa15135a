#!/bin/sh
# The full camp's test with 5,000 workers, which takes about three minutes. Set PROGRAM to the built
# server, PORT to the first of two free ports, and DATABASE_URL to an empty database.
set -e
ROOMS=2500 exec "$(dirname "$0")/../test/full_camp.py"
