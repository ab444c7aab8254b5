# Shared by the scripts that check what an importer gets. They start in the package's folder.

# Prints README.md's first example, which is a whole program, or else the one with this number.
readme_example() {
  awk -v wanted="${1:-1}" '
    /^```/ { is_code = ($0 == "```stet" && ++seen == wanted); next } is_code' README.md
}

# Prints that example up to where it makes its player, and then standard input, which ends `main`.
with_readme_song() {
  readme_example | sed '/var player = /,$d'
  cat
}

# Stet saves a proof that took a long search in proofs/found/. `stet add` doesn't copy those, and
# each importer's search goes a little differently, so one that's long here may run out for them.
expect_no_long_searches() {
  for saved in proofs/found/*; do
    if [ -e "$saved" ]; then
      ls proofs/found >&2
      echo "Each of these took a long search, which an importer may not finish. Add steps until" >&2
      echo "'stet prove --fresh' no longer saves it, with comments so that --prune keeps them." >&2
      exit 1
    fi
  done
}

# release_and_run NAME EXPECTED [LIVE]
# Does what a user would with the program on standard input: makes a project, adds the package as
# NAME, proves it at the ordinary effort, releases it, and runs the release, which has to print
# EXPECTED. The cache starts empty, as on a machine that has never proved the package. LIVE is the
# text of a second module, src/live.stet.
release_and_run() (
  package=$PWD
  scratch=$(mktemp -d)
  trap 'rm -rf "$scratch"' EXIT
  export STET_CACHE="$scratch/cache"

  stet new "$scratch/program" tool empty > /dev/null
  cd "$scratch/program"
  cat > src/main.stet
  if [ $# -gt 2 ]; then printf '%s\n' "$3" > src/live.stet; fi
  stet add "$package" "$1"
  stet prove
  stet release
  expect_no_long_searches

  printed=$(out/main)
  if [ "$printed" != "$2" ]; then
    printf 'The release printed:\n%s\nIt should have printed:\n%s\n' "$printed" "$2" >&2
    exit 1
  fi
)
