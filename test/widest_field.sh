#!/bin/sh
# Tests aren't optimized, so this is what runs the package's vector code.
set -e
stet build bench/widest_field.stet -o tmp/widest_field
tmp/widest_field
