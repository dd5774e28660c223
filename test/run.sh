#!/bin/sh
set -e
"$PROGRAM" --help | grep -q 'archive clips'
