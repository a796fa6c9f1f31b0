#!/bin/sh
# Holds the recipes on presses without tints against grids of rivals. A development build would take
# over a minute for that, so this makes an optimized one.
set -eu

stet build checks/rivals.stet -o tmp/rivals
tmp/rivals
