#!/bin/sh
# Each of README.md's examples has to print the text that follows it.
set -eu

rm -rf tmp/readme
mkdir -p tmp/readme

# Inside the package, its name has no scope.
sed 's|import park/|import |' README.md | awk '
  /^```stet/ { file = "tmp/readme/example" ++count ".stet"; next }
  /^```text/ { file = "tmp/readme/example" count ".txt"; next }
  /^```/ { file = ""; next }
  file != "" { print > file }
'

for example in tmp/readme/*.stet; do
  stet run "$example" | diff "${example%.stet}.txt" -
done
