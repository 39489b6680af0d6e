#!/bin/sh
# Runs the pages' scripts against the built server. It needs Node 20 or later, which Debian
# calls nodejs. Set NODE if yours has another name.
runtime=${NODE:-nodejs}
if ! command -v "$runtime" > /dev/null; then
  echo "$runtime isn't installed, so the pages' scripts weren't run" > "$SKIP_FILE"
  exit 0
fi

exec "$runtime" "$(dirname "$0")/dashboard.mjs"
