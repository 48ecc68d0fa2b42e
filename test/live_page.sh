#!/bin/sh
# Runs the storm page's script against the built server. It needs Node.js 20 or later, as `nodejs`.
if ! command -v nodejs > /dev/null; then
  echo "nodejs isn't installed, so the storm page's script wasn't run" > "$SKIP_FILE"
  exit 0
fi

exec nodejs "$(dirname "$0")/live_page.mjs"
