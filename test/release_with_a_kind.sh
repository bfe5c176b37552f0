#!/bin/sh
# A user's release proves the package's generic code again, for their kind. That can fail where the
# package's own proof passes, as it does if a `proved require` calls anything but spec functions.
set -eu
. test/user_project.inc

write_program " where names.size > 0"
stet release
test "$(out/main)" = true
