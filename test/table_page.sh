#!/bin/sh
# Tests the table page's script. NODE may name the program for Node.js, version 18 or later.
node=${NODE:-nodejs}
if ! command -v "$node" >/dev/null; then
  echo "It needs Node.js. Set NODE if that isn't called nodejs." >"$SKIP_FILE"
  exit 0
fi

exec "$node" "$(dirname "$0")/table_page.mjs"
