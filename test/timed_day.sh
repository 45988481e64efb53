#!/bin/sh
set -e
stet build bench/timed_day.stet -o tmp/timed_day
tmp/timed_day
