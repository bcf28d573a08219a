# Builds the library for C in the folder $out, for a script that includes this file. Scripts may run
# side by side, so each has a folder of its own.
stet build --lib c dialplan.stet -o "$out"

# Compiles a caller into that folder, with any more flags after its source and its name.
caller() {
  source=$1 name=$2
  shift 2
  cc -O2 -Wall -Wextra -Werror "$@" -iquote "$out" "$source" \
    "$out/dialplan_rt.c" "$out/libdialplan.a" -pthread -o "$out/$name"
}
