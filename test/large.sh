#!/bin/sh
# Runs the built program on 25 lists of 1,000 families and 200 phrases each, with a text of two
# million words, 1,000 short texts, and some texts of odd shapes.
set -eu

mkdir lists texts
awk '
  # Makes a word from a number. It ends in k, so it has no ending and is no irregular form.
  function word(n,   letters) {
    do { letters = letters substr("bcdfghlmnp", n % 10 + 1, 1) "a"; n = int(n / 10) } while (n > 0)
    return letters "k"
  }

  # Of each ten words, one is unlisted, and the rest come from the first 20 lists.
  function write(file, count,   i) {
    for (i = 1; i <= count; i++) {
      printf "%s%s", i % 10 ? word(i * 7919 % 20000) "s" : word(30000 + i % 500000), \
        i % 12 ? " " : ".\n" > file
    }
    close(file)
  }

  BEGIN {
    for (n = 0; n < 25000; n++) {
      file = "lists/" (int(n / 1000) + 1) ".txt"
      print word(n) > file
      if (n % 5 == 0) print word(n), word(n + 1), word(n + 2) > file
    }
    write("texts/long.txt", 2000000)
    for (n = 0; n < 1000; n++) write("texts/short" n ".txt", 500)
    for (n = 0; n < 200000; n++) {
      printf "ings" > "texts/one-word.txt"
      printf "a'\''" > "texts/apostrophes.txt"
      printf "Mr. Bak " > "texts/one-line.txt"
    }
  }
'

"$PROGRAM" texts --lists lists --coverage 90 > out
grep -Eq '^ +[0-9]+ +long.txt +2,000,000 +20 +24,000 ' out
[ "$(grep -Ec '^ *[0-9]+ +short[0-9]+.txt +500 ' out)" = 1000 ]
grep -Eq '^ *[0-9]+ +one-word.txt +1 +beyond 25 ' out
grep -Eq '^ *[0-9]+ +apostrophes.txt +1 +beyond 25 ' out
grep -Eq '^ *[0-9]+ +one-line.txt +400,000 ' out

"$PROGRAM" texts --lists lists --coverage 90 --course > out
grep -Eq '^ +2 +[0-9]+ +long.txt +2,000,000 +20 +24,000 ' out
grep -Eq '^Texts that reach the goal: [0-9,]+ of 1,004$' out

# Every word of the long text gets a capital, so each line is a heading and shows no name. All of
# its 50,000 unlisted words are given, and are a tenth of it.
tr a-z A-Z < texts/long.txt | tr -d . > capitals.txt
tr ' ' '\n' < capitals.txt | grep 'K$' | sort -u > names.txt
"$PROGRAM" capitals.txt --lists lists --coverage 100 --names names.txt > out
grep -Eq '^ +1 +capitals.txt +2,000,000 +20 +24,000 ' out
grep -Eq '^ +names +50,000 +200,000 +10.0% +10.0%$' out
