#!/bin/bash
# Takes a shot from the stage to a compositor with the example client, across a kill and a new
# revision, and compares the files. The test runner sets PROGRAM and PORT.
set -e
trap 'kill "$server" 2> /dev/null || true' EXIT
client="$(dirname "$0")/../examples/client.py"
export SERVER="127.0.0.1:$PORT"
export TOKENS=animator:animator-secret-token,stage:stage-secret-token,compositor:compositor-secret-token

as() { TOKEN="$1-secret-token" timeout 60 python3 "$client" "${@:2}"; }

check() { [ "$1" = "$2" ] || { echo "expected '$2', but got '$1'"; exit 1; }; }

start_server() {
  "$PROGRAM" --listen "$SERVER" --data data &
  server=$!
  for _ in $(seq 200); do
    as animator status sc1 > /dev/null 2>&1 && return
    sleep 0.1
  done
  exit 1
}

kill_and_restart() {
  kill -9 "$server"
  wait "$server" 2> /dev/null || true
  start_server
}

# A key picture has a full piece and a short one.
for take in a/1 b/1 b/2 unused/1; do
  mkdir -p "stage/$take"
  head -c 9000000 /dev/urandom > "stage/$take/key.raw"
  head -c 1000 /dev/urandom > "stage/$take/rim.raw"
done

start_server
printf 'passes key rim\nhold a/1 2\nhold b/1 1\nrepeat 2 3 1\n' > sheet
check "$(as animator sheet sc1 1 sheet)" "revision 1 has 5 frames"
check "$(as stage upload sc1 stage)" "sent 6 pieces: revision 1, published 1"

kill_and_restart
echo 'replace b/1 b/2' >> sheet
check "$(as animator sheet sc1 2 sheet)" "revision 2 has 5 frames"
as compositor fetch sc1 comp raw > fetched &
compositor=$!
check "$(as stage upload sc1 stage)" "sent 3 pieces: revision 2, published 2"
wait "$compositor"
check "$(cat fetched)" "comp/sc1-r2: 5 frames of key rim, from 4 pictures"

for pass in key rim; do
  check "$(echo $(ls "comp/sc1-r2/$pass"))" "0001.raw 0002.raw 0003.raw 0004.raw 0005.raw"
  number=0
  for take in a/1 a/1 b/2 a/1 b/2; do
    number=$((number + 1))
    cmp "stage/$take/$pass.raw" "comp/sc1-r2/$pass/000$number.raw"
  done
done

kill "$server"
wait "$server"
