#!/bin/sh
# Runs the built program on a course of 1,000 short texts. No word is listed, and each family comes
# up in many lessons and in several forms, which is the most work that a course can be.
set -eu

mkdir texts
echo the > A1.txt
awk '
  # Makes a word from a number. It ends in k, so it has no ending and is no irregular form. It has
  # two syllables or more, since "baked" is no form of "bak".
  function word(n,   letters) {
    n += 10
    do { letters = letters substr("bcdfghlmnp", n % 10 + 1, 1) "a"; n = int(n / 10) } while (n > 0)
    return letters "k"
  }

  BEGIN {
    split("s ed ing ers fulness", endings)
    for (n = 0; n < 1000; n++) print word(n) > "taught.txt"
    for (text = 1; text <= 1000; text++) {
      file = "texts/" text ".txt"
      print "wombat wombat" > file
      for (i = 0; i < 198; i++) print word(++count * 7919 % 20000) endings[count % 7] > file
      close(file)
    }
  }
'

# Prints the processor time in milliseconds, which a busy machine changes less than the clock's.
timed() {
  ("$PROGRAM" texts --lists A1.txt "$@" > out; times) | awk -F '[ms ]+' '
    NR == 2 { print int((($1 + $3) * 60 + $2 + $4) * 1000) }
  '
}

# It should take at most about twice as long as the ranking. The rest is room for noise.
ranking=$(timed)
course=$(timed --course)
echo "ranking: $ranking ms, course: $course ms"
[ "$course" -le $((3 * ranking)) ]

# Every family is taught once, with none left by the end.
echo wombat > texts/1001.txt
"$PROGRAM" texts --lists A1.txt --taught taught.txt --course --coverage 100 --teach 200 > out
grep -Eq '^ +1001 +[0-9]+ +1001.txt +1 +beyond A1 +over 1 +100.0% +0 +100.0%$' out
grep -qx 'Families to teach: 19,001' out
grep -qx 'Texts that reach the goal: 1,001 of 1,001' out
grep -Eq '^ +wombat +unlisted +2 +[0-9.]+% +1,000  wombat$' out
