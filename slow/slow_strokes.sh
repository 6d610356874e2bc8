#!/bin/sh
# Makes the strokes of test/quick_strokes.mjs a move at a time, which takes some three minutes. Run
# it from the project's top.
set -e
stet build
SITE=site/tmp/site node test/quick_strokes.mjs slowly
