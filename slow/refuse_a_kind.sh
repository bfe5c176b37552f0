#!/bin/sh
# A kind with no names isn't equal to itself. README.md has to give the words that its user sees.
# It takes about a minute with an empty cache. Run it from the top of the project.
set -eu
. test/user_project.inc

write_program ""
if stet release > refusal 2>&1; then
  echo "a kind that isn't equal to itself was released"
  exit 1
fi

cat refusal
words="It couldn't prove \`has_one_priority_per_kind("
grep -F "$words" refusal
grep -F "$words" "$package/README.md" || { echo "README.md doesn't explain that refusal"; exit 1; }
