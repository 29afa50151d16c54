#!/bin/sh
# Runs each of README.md's examples as it tells a new user to, and expects the output that it shows.
set -e
package=$(cd "$(dirname "$0")/.." && pwd)
work=$(mktemp -d)
trap 'rm -rf "$work"' EXIT
cd "$work"

# The nth program goes in n.stet, and the text block that follows it in n.text.
awk '
  /^```stet$/ { file = ++count ".stet"; next }
  /^```text$/ { file = count ".text"; next }
  /^```/ { file = ""; next }
  file != "" { print > file }
' "$package/README.md"

stet new dinner tool empty
cd dinner
stet add "$package" kitchen/contingent
for example in ../*.stet; do
  cp "$example" src/main.stet
  stet run src/main.stet > ../printed
  diff "${example%.stet}.text" ../printed
done
