# What large.sh and many_lines.sh share. It has no #! line, so it isn't run as a test.

# Writes the file `script`. Takes the number of members, which are named from m0, the number of
# results, the first one's tick, the ticks between them, and any other lines, in which \n ends a line.
write_script() {
  {
    awk -v members="$1" 'BEGIN {
      printf "members"
      for (i = 0; i < members; i++) printf " m%d", i
    }'
    printf '\n%b\n' "$5"
    awk -v results="$2" -v first="$3" -v gap="$4" 'BEGIN {
      for (i = 0; i < results; i++) printf "submit %d unit %d pass\n", first + gap * i, i + 1
    }'
  } > script
}

# Runs that script through the built program, $PROGRAM, and saves what it prints in the file `out`.
# Takes the seconds that it has to finish in, or 0 for no limit, and a name for the case.
expect_finished() {
  timeout "$1" "$PROGRAM" script > out || { echo "$2: exit code $?"; exit 1; }
}
