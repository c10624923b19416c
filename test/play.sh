#!/bin/sh
# Starts the built server, opens its first screen in Chromium, and saves a picture in tmp/frames.png.
# It fails on a 500, or if the page is blank, or logs or throws an error.
# It's skipped if Chromium doesn't start. To have it fail instead, as in CI, remove --skip-without-chromium.
cd "$(dirname "$0")/.." || exit

# Chromium's helper processes can still be writing to its profile when screenshots.mjs deletes it, which then
# fails with ENOTEMPTY. So Chromium gets a new profile in tmp/ instead, which a later run clears away.
if PLAY_CHROME=$(command -v "${CHROME:-chromium}"); then
  rm -rf tmp/play-profile.* 2>/dev/null
  mkdir -p tmp && PLAY_PROFILE=$(mktemp -d "$PWD/tmp/play-profile.XXXXXX") || exit
  export PLAY_CHROME PLAY_PROFILE CHROME="$PWD/support/chromium.sh"
fi

exec node "$STET_ROOT/web/browser/screenshots.mjs" --skip-without-chromium "$PROGRAM" tmp/frames.png
