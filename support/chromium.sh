#!/bin/sh
# Starts Chromium for test/play.sh, with that script's profile in place of the one in the arguments.
for argument do
  shift
  case $argument in
    --user-data-dir=*) argument="--user-data-dir=$PLAY_PROFILE" ;;
  esac
  set -- "$@" "$argument"
done

exec "$PLAY_CHROME" "$@"
