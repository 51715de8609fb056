# Helpers for the scripts that read and patch the plain header of a WAV file.

largest_size=4294967295

# Where its fields of 32 bits are.
file_size_at=4
rate_at=24
bytes_a_second_at=28
sound_size_at=40

# Sets the field at $2 in the file $1 to $3. Its lowest byte comes first.
set_field() {
  for bits in 0 8 16 24; do
    printf "\\$(printf %o $((($3 >> bits) & 255)))"
  done | dd of="$1" bs=1 seek="$2" conv=notrunc 2> /dev/null
}

# Prints the field at $2 in the file $1.
field() {
  od -An -tu4 -j"$2" -N4 "$1"
}
