# What the importer scripts share. Source it from the package's top. It adds the package to a new
# project, as a user would, and goes there. The project is deleted when the script ends.
# This file has no #! line, so that `stet test --scripts` doesn't run it by itself.

package=$PWD
project=$(mktemp -d)
trap 'rm -rf "$project"' EXIT

stet new "$project" tool empty
cd "$project"
rm -f src/main.tests
stet add "$package" local/lowmem

# Makes the example under this heading of README.md the project's program.
use_readme_example() {
  awk -v heading="## $1" '
    /^```/ { in_example = in_section && /stet/; next }
    /^## / { in_section = $0 == heading }
    in_example
  ' "$package/README.md" > src/main.stet

  if [ ! -s src/main.stet ]; then
    echo "README.md has no example under \"$1\"" >&2
    exit 1
  fi
}

# Runs the project's program, which has to print this line.
expect_line() {
  stet run src/main.stet | grep -Fx "$1"
}
