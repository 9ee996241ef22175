# Sourced by a script, to move it into a new project that has added the package as a user would.
# `package` is the package's folder. The project is removed when the script ends.
package=$PWD
program=$(mktemp -d)
trap 'rm -rf "$program"' EXIT
cd "$program"

cp "$package/package.stet" .
echo 'import loom/stripes' > user.stet
stet add "$package" loom/stripes
