# Helpers for scripts that release a separate program, as a user of the package would. Source this
# from the package's folder.

package=$PWD
scratch=$(mktemp -d)
trap 'rm -rf "$scratch"' EXIT

# Releases the program on standard input in a new project that has the package added. Fails unless
# the released program prints the lines that are given.
expect_release_to_print() (
  cd "$(mktemp -d "$scratch/caller.XXXXXX")"
  stet new . tool empty < /dev/null > /dev/null
  sed 's|^import ladder |import radio/ladder |' > src/main.stet
  stet add "$package" radio/ladder > /dev/null
  stet release
  out/main > printed.txt
  printf '%s\n' "$@" | diff - printed.txt
)
