#!/bin/sh
# Each program in README.md prints the text that's shown under it.
set -eu
folder=tmp/readme
rm -rf $folder
mkdir -p $folder
awk -v folder=$folder '
  /^```stet/ { count++; file = folder "/example" count ".stet"; next }
  /^```text/ { file = folder "/example" count ".txt"; next }
  /^```/ { file = ""; next }
  file { sub("acme/", ""); print > file }
' README.md

for program in $folder/*.stet; do
  stet run "$program" | diff "${program%.stet}.txt" -
done
rm -r $folder
