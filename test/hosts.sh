#!/bin/sh
# Builds the library for C, and runs the C tests and the demo. It runs in the package's folder.
set -e

stet build --lib c silorouter.stet -o dist/c
for program in api_test supervisor; do
  cc -O2 -Wall -Wextra -Werror -iquote dist/c "hosts/c/$program.c" dist/c/libsilorouter.a -pthread \
    -o "dist/$program"
done

dist/api_test
dist/supervisor > dist/supervisor.txt
diff hosts/c/supervisor.expected dist/supervisor.txt
