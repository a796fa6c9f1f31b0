#!/bin/sh
# Compares the two solvers on 3,000 colors at each limit. A development build would take minutes
# over that, so this makes an optimized one.
set -eu

stet build checks/agreement.stet -o tmp/agreement
tmp/agreement
