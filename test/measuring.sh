# Sourced by the scripts that measure the built program's peak memory. It has no #! line, so it isn't
# run as a test.

if ! env time -f %M true 2> /dev/null; then
  echo "it needs GNU time" > "$SKIP_FILE"
  exit 0
fi

# Takes a limit in MiB and the peak of a run that needs next to no memory, and prints the highest
# peak that's within the limit. Peaks are in KiB. The program's own memory comes on top of the limit,
# and so does a huge page for the allocator's rounding.
allowed_peak() { echo $(($1 * 1024 + $2 + 2048)); }
