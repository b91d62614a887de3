#!/bin/sh
# Runs the built program, $PROGRAM, on a real file system.
set -eu

printf 'station,district\nLonavala,Pune\nKarad,Satara\n' > stations.csv
"$PROGRAM" archive register stations.csv
"$PROGRAM" archive stations | diff stations.csv -
