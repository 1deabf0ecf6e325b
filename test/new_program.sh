#!/bin/sh
# Takes the package on as a new user does: adds it to a new program, proves its claims there, and
# runs README.md's examples. Adding leaves proofs/found/ behind, so every proof is searched for anew.
set -eu

package=$PWD
work=$(mktemp -d)
trap 'rm -rf "$work"' EXIT
export STET_CACHE="$work/cache"

# Runs a stet command, which has to exit with 0 and end with its verdict of "passed".
passes() {
  if ! stet "$@" > "$work/log" 2>&1 || [ "$(tail -n 1 "$work/log")" != "$1: passed." ]; then
    cat "$work/log"
    echo "FAILED: stet $*"
    exit 1
  fi
}

# Prints the nth block of README.md that's fenced as this language.
readme_block() {
  awk -v fence="\`\`\`$1" -v wanted="$2" '
    $0 == "```" { inside = 0 }
    inside { print }
    $0 == fence { inside = ++seen == wanted }
  ' "$package/README.md"
}

stet new "$work/program" tool > /dev/null
cd "$work/program"
passes add "$package" hotel/smoke_loop
passes prove deps

examples=$(grep -c '^```stet$' "$package/README.md")
for example in $(seq "$examples"); do
  readme_block stet "$example" > src/main.stet
  readme_block text "$example" > "$work/expected"
  passes build
  tmp/main > "$work/printed"
  diff "$work/expected" "$work/printed"
done

echo "A new program adds the package, proves its claims and runs README.md's $examples examples."
