#!/bin/sh
# Runs bench/speed.stet, whose limits are for an optimized build.
set -eu

scratch=$(mktemp -d)
trap 'rm -rf "$scratch"' EXIT

stet build bench/speed.stet -o "$scratch/speed"
"$scratch/speed"
