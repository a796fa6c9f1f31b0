#!/bin/sh
# Has the referee judge 4 million fabrics, which is more than the gate has time for.
set -eu

cd "$(dirname "$0")/.."
stet build test/fair_trades.stet -o tmp/fair_trades
tmp/fair_trades 10000
