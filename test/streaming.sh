#!/bin/sh
# Checks that the built program writes moves while its input is still open.
set -eu

mkfifo recording replay
"$PROGRAM" --window 1 < recording > replay &
exec 3> recording 4< replay

echo '{"type":"start","level":1,"cells":{"at":0}}' >&3
for to in 1 2 3; do
  printf '{"type":"move","move":"go","cells":{"at":%s}}\n' "$to" >&3
done

timeout 20 head -n 2 <&4 > early
grep -qxF '{"type":"move","move":"go","line":2,"cells":{"at":1}}' early

exec 3>&-
tail -n 1 <&4 | grep -qxF '{"type":"end","played":3,"kept":3}'
wait $!
