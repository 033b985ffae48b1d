#!/usr/bin/env bash
# Plays a kiosk. It sends each line of its input to the server on port 7400, and prints that
# request after a ">", and then its reply.
set -e
exec 3<>/dev/tcp/127.0.0.1/7400
while read -r request; do
  echo "> $request"
  echo "$request" >&3
  while read -r line <&3; do
    echo "$line"
    if [[ $line == OK* || $line == ERR* ]]; then break; fi
  done
done
