#!/bin/sh
# Builds test/python/loom.stet for Python, and calls it. It has to add the package as a user would,
# since a program in the package's own folder may export types that a user's can't.
set -eu
. test/common.sh

sed 's|^import stripes|import loom/stripes|' "$package/test/python/loom.stet" > loom.stet
stet build --lib python loom.stet -o dist
python3 -m zipfile -e dist/*.whl site-packages
PYTHONPATH=site-packages python3 -B "$package/test/python/test_loom.py"
