#!/bin/sh
# Merges 64 values of 50 MB, which needs 7 GB of disk. Run it in an empty folder, with PROGRAM set.
exec "$(dirname "$0")/../test/large_merge.py" 64
