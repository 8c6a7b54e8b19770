# The scripts in test/ and slow/ begin by sourcing this, from the package's folder. It builds the library
# for C in $work, a temporary folder. It has no #! line, so `stet test --scripts` doesn't run it alone.
set -eu

work=$(mktemp -d)
trap 'rm -rf "$work"' EXIT
stet build --lib c drainage.stet -o "$work"

# Compiles FOLDER/NAME.c with the library, as $work/NAME.
compile() {
  cc -O2 -Wall -Wextra -Werror -iquote "$work" "$1" "$work/libdrainage.a" -lm -o "$work/$(basename "$1" .c)"
}
