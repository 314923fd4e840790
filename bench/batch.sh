#!/bin/sh
# Traces each crash in the folder that bench/main.stet wrote, with the build in $PROGRAM.
set -eu
while read -r number pc fp; do
  "$PROGRAM" trace "$1/image" "$1/$number.stack" --pc "$pc" --fp "$fp" > "$1/$number.report"
done < "$1/crashes"
