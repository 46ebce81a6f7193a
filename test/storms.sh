#!/bin/sh
# Plays many small storms, and some large and long ones. A broken rule makes $PROGRAM exit with 1.
set -eu

storm() {
  "$PROGRAM" chaos "$@" > out
  tail -n 1 out | grep -q '^The rules held in '

  # Each storm has to end with a running broker, or there was no agreement to check.
  [ "$(grep -c ' agree:$' out)" = "$(grep -c '^seed ' out)" ]
}

storm --runs 2000
storm --brokers 1 --gateways 1 --runs 1000
storm --brokers 2 --gateways 2 --for 30s --runs 2000
storm --brokers 7 --gateways 4 --runs 200
storm --brokers 5 --gateways 1000 --for 5m
storm --brokers 100 --gateways 10 --for 1m
storm --for 24h
storm --buffer 1 --keep 3 --runs 1000
storm --buffer 5 --keep 1 --gateways 1 --runs 1000
