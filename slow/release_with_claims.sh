#!/bin/sh
# Proves the package's claims for each of test/release.sh's types, as a user's own claim would. Run
# it from the package's folder, after changing a proof. It takes some minutes.
exec test/release.sh --claim
