#!/bin/sh
# Floods a shorter liner, of 96 compartments. slow/liner.sh has the whole of her.
SECTIONS=8 exec sh "$(dirname "$0")/../slow/liner.sh"
