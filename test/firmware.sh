#!/bin/sh
# `read` and accounts have to build into firmware that has no C library. These builds fail if they
# come to need the heap, a cleanup or anything else that firmware lacks.
set -eu

# An optimized build can drop an allocation that this caller happens not to need, and --dev can't.
stet build --dev --lib c --freestanding firmware/meter.stet -o tmp/firmware-dev

# This is the build that README.md gives.
stet build --lib c --freestanding firmware/meter.stet -o tmp/firmware
cc -O2 -ffreestanding -c tmp/firmware/meter_rt.c -o tmp/firmware/meter_rt.o
