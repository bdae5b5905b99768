#!/bin/sh
# Builds the library for C, and runs the callers in hosts/c. It runs in the package's folder.
set -eu

stet build --lib c deli.stet -o dist/c

compile() {
  cc -O1 -Wall -Wextra -Werror -fsanitize=address,undefined -fno-sanitize-recover=all \
    -iquote dist/c "hosts/c/$1.c" dist/c/deli_rt.c dist/c/libdeli.a -pthread -o "dist/$1"
}

compile counter
dist/counter < hosts/c/session.txt > dist/session.out
diff -u hosts/c/session.expected dist/session.out
dist/counter 250748 < hosts/c/numbers.txt > dist/numbers.out
diff -u hosts/c/numbers.expected dist/numbers.out

# The sale in README.md runs as it's shown.
sed -n '/^dist\/counter << END$/,/^END$/p' README.md | sh > dist/sale.out
test -s dist/sale.out
sed -n '/^```text$/,/^```$/p' README.md | grep -v '^```' | diff -u - dist/sale.out

status=0
dist/counter 4294967296 < /dev/null 2> /dev/null || status=$?
test "$status" = 2

status=0
echo "hold heavy" | dist/counter > /dev/null 2>&1 || status=$?
test "$status" = 2

# No part of a long comment is run as a command.
printf '#%300s\n' cancel > dist/comment.txt
dist/counter < dist/comment.txt | diff -u dist/comment.txt -

compile soak
dist/soak
