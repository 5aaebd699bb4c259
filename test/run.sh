#!/bin/sh
# Tests the exit codes of the built program, $PROGRAM, and a real signal. It runs in an empty folder.
set -e

"$PROGRAM" --help | grep -q usage

code=0
"$PROGRAM" missing.json missing.json 2> err || code=$?
[ "$code" = 2 ]
grep -q 'no such file or folder' err

cat > map <<'END'
{
  "towers": [
    {"name": "A", "uplink": true, "battery_wh": 2400, "load_watts": 50, "panel_watts": 500},
    {"name": "B", "uplink": true, "battery_wh": 2400, "load_watts": 50, "panel_watts": 500}
  ],
  "links": [],
  "villages": [{"name": "V", "towers": ["A", "B"]}]
}
END
echo '{"first_day": "2027-05-10", "sun_percent": [100, 100, 100, 100]}' > forecast

# At this speed, A's trial starts after about 3 s and would go on for 8 s.
"$PROGRAM" map forecast --speed 10000 > report 2> log &
pid=$!
for _ in $(seq 300); do
  if grep -qs 'A: full trial started' log; then break; fi
  sleep 0.1
done

kill -TERM "$pid"
code=0
wait "$pid" || code=$?
[ "$code" = 143 ]
grep -q 'A: trial ended: the command was interrupted' log
grep -q 'B: The command was interrupted before its turn' report
