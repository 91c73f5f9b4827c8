# What every script in test/ begins with. It makes the folder $work, and builds the library there.
# The scripts run in the package's folder.
set -eu

work=$(mktemp -d)
trap 'rm -rf "$work"' EXIT

stet build --lib c switchset.stet -o "$work/c"

# Compiles a caller of the library, from these flags and files.
build() {
  cc -Wall -Wextra -Werror -iquote "$work/c" -iquote demo "$@" \
    "$work/c/switchset_rt.c" "$work/c/libswitchset.a" -pthread
}

# The sanitizers catch a bad access, and anything that the library made and nobody freed.
sanitized='-O1 -g -fsanitize=address,undefined -fno-sanitize-recover=all'

# Builds $work/switchd with these flags.
build_demo() { build "$@" demo/*.c -o "$work/switchd"; }

# Runs the demo, which has to say that a command failed.
run_failing() {
  status=0
  "$work/switchd" "$@" || status=$?
  test "$status" = 1 || { echo "switchd exited with $status, and not 1" >&2; return 1; }
}
