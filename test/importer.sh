#!/bin/sh
# Adds the package to a new program, which proves a claim of its own from the package's. An
# importer's prover assumes less than the package's own does, so `stet prove` here doesn't show that.
set -e
package=$PWD
program=$(mktemp -d)
trap 'rm -rf "$program"' EXIT
cd "$program"
stet new . tool empty
rm -f src/main.tests
stet add "$package" trail/records

cat > src/main.stet <<'END'
import trail/records { Volume }

fn round_trip(edit volume: Volume, contents: [u8]) -> List<u8> {
  claim if succeeds { result[..contents.size] == contents }

  volume.find(volume.create(contents))
}

fn main() {
  var volume = Volume.new(1, 8, 4)
  Console.print(round_trip(edit volume, "oak!").utf8_lossy())
}
END

stet prove --thorough
test "$(stet run src/main.stet)" = "oak!"
