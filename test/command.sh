#!/bin/sh
# Runs the built program, $PROGRAM, on real files and pipes, and on a very large diagram.
set -eu

expect_exit() {
  expected=$1
  shift
  code=0
  "$@" > out 2> err || code=$?
  [ "$code" = "$expected" ] || { echo "$*: exited with $code, not $expected: $(cat err)"; exit 1; }
}

expect_last_line() {
  [ "$(tail -n 1 out)" = "$1" ] || { echo "expected '$1', but got: $(tail -n 1 out)"; exit 1; }
}

printf 'reply  ----r|\n> timeout reply after 3\npage   ---#\n' > right
expect_exit 0 "$PROGRAM" right
expect_exit 1 sh -c 'sed "s/after 3/after 4/" right | "$PROGRAM" -'
expect_last_line 'standard input: FAILED, 0 of 1 operation as expected'
expect_exit 2 "$PROGRAM" missing
expect_exit 2 "$PROGRAM" .

# Rows of a million moments, where all but the first expected row differ in most columns.
repeat() { awk -v text="$1" -v n="$2" 'BEGIN { while (n-- > 0) printf "%s", text; print "" }'; }
{
  echo "a  $(repeat a-b- 250000)"
  echo "b  $(repeat -a-b 250000)"
  echo 'c  a'
  printf '> merge a b\nm  %s\n' "$(repeat aabb 250000)"
  printf '> debounce a for 1\nd  -\n> delay m by 7\ne  -\n> timeout m after 1\nt  -\n'
  printf '> latest c with m\nl  -\n> cancel m on t\nx  -\n'
} > wide
expect_exit 1 "$PROGRAM" wide
expect_last_line 'wide: FAILED, 1 of 6 operations as expected'

# A chain of 100,000 operations, and a stack of 100,000 events.
awk 'BEGIN {
  print "r0       -a|"
  for (n = 1; n <= 100000; n++) printf "> delay r%d by 0\nr%-7d -a|\n", n - 1, n
}' > long
expect_exit 0 "$PROGRAM" long
expect_last_line 'long: ok, 100,000 of 100,000 operations as expected'

{ echo 'a  x'; repeat '   y\n' 100000; printf '> debounce a for 1\nb  -y\n'; } > tall
expect_exit 0 "$PROGRAM" tall

# A merge of 100,000 rows, named from the bottom, that all have an event in one column.
awk 'BEGIN {
  for (n = 0; n < 100000; n++) printf "r%-5d -%d|\n", n, n % 7
  printf "> merge"
  for (n = 99999; n >= 0; n--) printf " r%d", n
  print "\nall    -0|"
  for (n = 1; n < 100000; n++) printf "        %d\n", n % 7
}' > many
expect_exit 0 "$PROGRAM" many

# 500 payments among a million replies that answer none of them. The marks are 250 Latin letters
# from U+1E00, and 125 Cyrillic ones from each of U+0400 and U+0490.
LC_ALL=C awk 'BEGIN {
  printf "clicks  "
  for (n = 0; n < 500; n++) {
    code = n < 250 ? 7680 + n : n < 375 ? 1024 + n - 250 : 1168 + n - 375
    if (code < 2048) printf "%c", 192 + int(code / 64)
    else printf "%c%c", 224 + int(code / 4096), 128 + int(code / 64) % 64
    printf "%c", 128 + code % 64
    for (k = 1; k < 2000; k++) printf "-"
  }
  print "|"
}' > clicks
{
  cat clicks
  echo "reply   $(repeat z 1000000)"
  echo '> send clicks with reply within 1999'
  sed 's/clicks/sent  /' clicks
  echo '> answered sent'
  echo "page    $(repeat - 1000000)|"
} > busy
expect_exit 0 "$PROGRAM" busy

# A million clicks with one mark. They're paid once by one bank, and tried 500,000 times at another,
# whose replies all have another mark.
{
  echo "clicks  $(repeat a 1000000)"
  echo "fast    $(repeat -a 500000)"
  echo "slow    $(repeat z 1000000)"
  printf '> send clicks with fast\npaid    a\n'
  printf '> ignored paid\nspare   -%s\n' "$(repeat a 999999)"
  printf '> send clicks with slow within 1\ntried   %s\n' "$(repeat a- 500000)"
  printf '> expired tried\nsorry   %s\n' "$(repeat -a 500000)"
} > eager
expect_exit 0 "$PROGRAM" eager
expect_last_line 'eager: ok, 4 of 4 operations as expected'

# A million clicks are merged with their 500,000 tries. The last click is in doubt when it's the only
# one left, and the million replies that follow it are late for the first try.
{
  echo "clicks  $(repeat a 1000000)"
  echo 'silent  -'
  printf '> send clicks with silent within 1\ntried   -\n'
  printf '> merge clicks tried\nall     -\n> debounce all for 1\nlast    -\n'
  echo "reply   $(repeat a 2000000)"
  printf '> latest last with reply\npage    -\n'
} > doubtful
expect_exit 2 "$PROGRAM" doubtful
grep -q "^doubtful:10: the reply 'a' at moment 1000000 could answer a retry" err

# A chain of 50,000 sends, each of the answer to the one above.
awk 'BEGIN {
  print "r0      -a|"
  for (n = 1; n <= 50000; n++) {
    printf "b%-6d -a\n> send r%d with b%d within 0\ns%-6d -a|\n", n, n - 1, n, n
    printf "> answered s%d\nr%-6d -a|\n", n, n
  }
}' > relay
expect_exit 0 "$PROGRAM" relay
expect_last_line 'relay: ok, 100,000 of 100,000 operations as expected'

# A report that was lost is never a pass.
if [ -w /dev/full ]; then expect_exit 101 sh -c '"$PROGRAM" right > /dev/full'; fi
