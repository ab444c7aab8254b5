#!/bin/sh
# Which of the package's claims an importer has to prove depends on what it calls and claims. So
# this releases a program that makes every call.
set -eu
. test/importer/every_call.sh
every_call | release_and_run church/lyrics "$expected"
