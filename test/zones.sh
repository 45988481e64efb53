#!/bin/sh
set -e
stet build bench/zones.stet -o tmp/zones
tmp/zones
