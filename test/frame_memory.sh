#!/bin/sh
# Checks that a frame peaks no higher than snapshots do, where the elements get the same changes.
# Each run needs a process of its own. The times are too noisy to check, so it only prints them.
set -eu

folder=$(mktemp -d)
trap 'rm -r "$folder"' EXIT
stet build test/large_frames.stet -o "$folder/large_frames" >&2

megabytes() { echo "$1" | cut -d ' ' -f 3; }

status=0
for job in sorted_10 sorted_100 filled_in_turns moved_list style_sheet \
    theme_10 theme_10_nested theme_10_shuffled theme_10_styled \
    theme_40 theme_150 theme_150_of_600; do
  frame=$("$folder/large_frames" "$job" frame)
  snapshots=$("$folder/large_frames" "$job" snapshots)
  echo "$job: $frame with a frame, $snapshots with snapshots"
  if ! [ "$(megabytes "$frame")" -le "$(megabytes "$snapshots")" ]; then
    echo "$job takes more memory with a frame"
    status=1
  fi
done

exit $status
