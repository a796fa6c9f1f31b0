#!/bin/sh
# Checks that the recipes which users have saved haven't changed. A development build would take
# minutes over that, so this makes an optimized one.
set -eu

stet build checks/saved_recipes.stet -o tmp/saved_recipes
tmp/saved_recipes
