#!/bin/sh
# Builds the library for C, and runs the C programs. It runs in the package's folder.
set -eu

stet build --lib c tourplan.stet -o dist/c
for program in tests demo refusals large; do
  cc -O2 -Wall -Wextra -iquote dist/c hosts/c/$program.c \
    dist/c/tourplan_rt.c dist/c/tourplan_try.c dist/c/libtourplan.a -pthread -o dist/$program
done

dist/tests
dist/demo > dist/demo.txt
diff hosts/c/demo.txt dist/demo.txt
dist/refusals
dist/large
