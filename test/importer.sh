#!/bin/sh
# Adds the package to a new program, which proves claims of its own from the package's. An
# importer's prover assumes less than the package's own does, so `stet prove` here doesn't show that.
set -e
package=$PWD
program=$(mktemp -d)
trap 'rm -rf "$program"' EXIT
cd "$program"
stet new . tool empty
rm -f src/main.tests
stet add "$package" trail/records

cat > src/main.stet <<'END'
import trail/records { RecordNumber, Volume }

fn round_trip(edit volume: Volume, contents: [u8]) -> List<u8> {
  claim if succeeds { result[..contents.size] == contents }

  volume.find(volume.create(contents))
}

fn file_round_trip(edit volume: Volume, image: [u8]) -> List<u8> {
  claim if succeeds { result == image }

  number = volume.save("map", image)
  volume.remove(volume.save("map", "another"))
  volume.read_file(number, 0, Int.max_value())
}

// An importer may use either name for a file's length.
fn length_of(volume: Volume, number: RecordNumber) -> Int {
  claim if succeeds { result == volume.file_length_or_zero(number) }
  claim if succeeds { result == volume.file_size(number) }

  volume.file_length(number)
}

fn main() {
  var volume = Volume.new(1, 8, 4), larger = Volume.new(100, 8, 4)
  Console.print(round_trip(edit volume, "oak!").utf8_lossy())
  Console.print(file_round_trip(edit larger, "a map of the elms").utf8_lossy())
  Console.print("{length_of(volume, RecordNumber(0))}")
}
END

# The prover uses every core, and would push the scripts beside it past their time limits.
nice -n 19 stet prove --thorough
test "$(stet run src/main.stet)" = "$(printf 'oak!\na map of the elms\n0')"
