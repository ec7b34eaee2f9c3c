#!/bin/sh
# Builds the library for C, and runs the C tests, the demo and README.md's example. It runs in the
# package's folder.
set -e

# Prints the block of README.md that's fenced as this language.
readme_block() { sed -n "/^\`\`\`$1\$/,/^\`\`\`\$/p" README.md | sed '1d;$d'; }

stet build --lib c silorouter.stet -o dist/c
readme_block c > dist/example.c
for source in hosts/c/api_test.c hosts/c/supervisor.c dist/example.c; do
  cc -O2 -Wall -Wextra -Werror -iquote dist/c "$source" dist/c/libsilorouter.a -pthread \
    -o "dist/$(basename "$source" .c)"
done

dist/api_test
dist/supervisor > dist/supervisor.txt
diff hosts/c/supervisor.expected dist/supervisor.txt
dist/example > dist/example.txt
readme_block text | diff - dist/example.txt
