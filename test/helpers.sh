# What the shell scripts share. Each starts in an empty folder, with the built program in $PROGRAM.
set -eu

tool() { "$PROGRAM" --ledger ledger "$@"; }

set_up() {
  mkdir outbox receipts
  tool init
  touch log
}

# Runs a watcher for one round, which retries what's deferred at once.
round() { tool watch --outbox outbox --receipts receipts --once --retry-after 0s "$@" 2>> log; }

# This doesn't go through `tool`, since $! would then be a shell's id and not the watcher's.
start_watcher() {
  "$PROGRAM" --ledger ledger watch --outbox outbox --receipts receipts --poll 100ms "$@" 2>> log &
  watcher=$!
  trap 'kill -9 $watcher 2> /dev/null || true' EXIT
}

stop_watcher() {
  kill -TERM $watcher
  code=0
  wait $watcher || code=$?
  [ $code = 143 ]
}

# `prints PATTERN COMMAND...` succeeds if a line of that command's output matches.
prints() {
  pattern=$1
  shift
  tool "$@" 2> /dev/null | grep -q -- "$pattern"
}

# `within SECONDS COMMAND...` tries the command until it succeeds.
within() {
  tries=$(($1 * 10))
  shift
  for _ in $(seq $tries); do
    if "$@"; then return; fi
    sleep 0.1
  done
  echo "gave up waiting for: $*"
  cat log
  exit 1
}

eventually() { within 30 "$@"; }
