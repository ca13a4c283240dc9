#!/bin/sh
# Counts the instructions for surveys of up to 100,000 people. Run it from the package's folder.
exec test/instructions.sh --full-size
