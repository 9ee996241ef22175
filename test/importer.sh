#!/bin/sh
# Checks what a program that adds the package can export, and what it can't reach. The types and
# calls are read from the source, so that a new one is covered too.
set -eu
. test/common.sh

# Every public type crosses to Python, apart from those that only the package may make.
types=$(sed -nE 's/^pub (type|data) ([A-Za-z]+).*/\2/p' "$package/stripes.stet" |
  grep -vxE 'Stream|Machine|Reader|Repeat|Outcome|Warp')
number=0
for type in $types; do
  number=$((number + 1))
  echo "export fn echo_$number(value: stripes.$type) -> stripes.$type { value }" >> user.stet
done

stet check user.stet --lib python

# Takes the error to expect, and a line of code.
refused() {
  printf 'import loom/stripes\n%s\n' "$2" > user.stet
  if stet check user.stet --lib python > report 2>&1 || ! grep -q "error: $1" report; then
    echo "expected the error '$1' for: $2"
    cat report
    exit 1
  fi
}

for place in 'Stream<u32>.largest' Machine.program Reader.state Repeat.threads Warp.winding; do
  type=stripes.${place%.*}
  field=${place#*.}
  refused not-exportable "export fn pass_in(_value: $type) {}"
  refused private-field \
    "pub fn forge(a: $type, b: $type) -> $type { $type { ..a, $field: b.$field } }"
  refused private-field "pub fn change(edit a: $type, b: $type) { a.$field = b.$field }"
done

refused not-public 'pub fn forge() -> stripes.Repeat { stripes.Repeat.new([], [1, 1]) }'

# The only calls are those in stripes.stet.
for file in "$package"/*.stet; do
  module=$(basename "$file" .stet)
  if [ "$module" = stripes ]; then continue; fi
  for call in $(sed -nE 's/^(pub|internal) ([a-z]+ )?fn ([a-z_]+).*/\3/p' "$file"); do
    refused not-listed "import loom/stripes/$module { $call }"
  done
done
