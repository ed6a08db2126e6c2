#!/bin/sh
# Checks that no lemma is proved only "for values that code can hold".
#
# The prover adds that limit by itself when a lemma doesn't hold for lists and numbers of any size.
# A caller's release doesn't always do the same, and then fails inside this package. So give such a
# lemma its limit in a `require` or a type. slow/releases.sh tries the releases themselves.

set -eu
report=$(stet prove -v 2>&1) || { echo "$report"; exit 1; }
! echo "$report" | grep "for values that code can hold"
