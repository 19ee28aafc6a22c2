#!/bin/sh
# Runs README.md's example on the built server, and compares what it prints with the answers there.
set -eu
readme=$(dirname "$0")/../README.md
if ! command -v curl >/dev/null || ! command -v jq >/dev/null; then
  echo "the example needs curl and jq" >"$SKIP_FILE"
  exit 0
fi

blocks() { sed -n "/^\`\`\`$1\$/,/^\`\`\`\$/p" "$readme" | grep -v '^```'; }
blocks sh | sed "s/127.0.0.1:8080/127.0.0.1:$PORT/" >example.sh
blocks text >expected

ADMIN_NAME=root ADMIN_PASSWORD='a long password' "$PROGRAM" >log 2>&1 &
trap "kill $!; wait" EXIT
curl -s --retry 30 --retry-delay 1 --retry-connrefused "$URL/healthz" >/dev/null

# The answers are for one minute, so this starts in the first half of one.
while [ $(($(date +%s) % 60)) -ge 30 ]; do sleep 1; done
sh example.sh >printed
tail -n "$(wc -l <expected)" printed | diff expected -
