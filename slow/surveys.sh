#!/bin/sh
# Runs test/surveys.stet with the 100 homes that a site may have. Run `stet build` first.
set -e
top=$(cd "$(dirname "$0")/.." && pwd)
folder=$(mktemp -d)
trap 'rm -rf "$folder"' EXIT
cd "$folder"
port=${PORT:-8080}
HOMES=100 PROGRAM="$top/tmp/main" PORT=$port URL="http://127.0.0.1:$port" stet run "$top/test/surveys.stet"
