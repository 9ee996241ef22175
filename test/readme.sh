#!/bin/sh
# Checks that README.md's example runs as it's shown, and prints what README.md says.
set -eu
. test/common.sh

# Prints the one block that's marked with this language.
block() {
  sed -n '/^```'"$1"'$/,/^```$/p' "$package/README.md" | sed '1d;$d'
}

block stet > weave.stet
block text > expected
stet run weave.stet > printed
diff expected printed
