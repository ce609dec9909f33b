#!/bin/sh
# Runs README.md's example, as it stands and then on another railway, since callers copy it.
set -eu
. test/support/readme_block.sh

mkdir -p tmp
folder=$(mktemp -d tmp/readme_XXXXXX)
trap 'rm -rf "$folder"' EXIT

block stet | sed 's|^import rail/journeys|import journeys|' > "$folder/example.stet"
stet run "$folder/example.stet" > "$folder/printed.txt"
block text | diff - "$folder/printed.txt"

# A train runs every hour, but walking is just as quick, so no journey is listed.
{
  sed '/^fn main/q' "$folder/example.stet"
  cat <<'END'
  stations = ["Ashby", "Castle"].map(name => Station { name, transfer_time: 3 * 60 })
  trains = List.filled_by(17, n => Train {
    name: "hourly",
    calls: [Call("Ashby", none, at(6 + n, 0)), Call("Castle", at(6 + n, 10), none)],
  })

  timetable = Timetable(stations, trains, [Walk { from: "Ashby", to: "Castle", time: 10 * 60 }])
END
  sed -n '/^  poster = /,$p' "$folder/example.stet"
} > "$folder/hourly.stet"
stet run "$folder/hourly.stet" > "$folder/printed.txt"
printf 'To Castle\n  10 minutes on foot\n' | diff - "$folder/printed.txt"
