#!/bin/sh
# Runs the built program, $PROGRAM, on large and extreme inputs. It starts in an empty folder.
set -eu

expect_count() {
  found=$(grep -c -- "$2" out || true)
  [ "$found" = "$1" ] || { echo "expected $1 lines with '$2', but got $found"; exit 1; }
}

# A whole school, a third of whom carry a wrong value, and a third of whom round early.
cat > problem <<'END'
trailing zeros: not significant
measured d = 3.4
step x = d / 3
step y = x * 7
END
awk 'BEGIN {
  print "student,x,y"
  for (n = 0; n < 3000; n++) print "right" n ",1.1,7.9\nwrong" n ",1.3,9.1\nhasty" n ",1.1,7.7"
}' > answers
"$PROGRAM" mark problem answers --csv > out
expect_count 3000 '^right[0-9]*,2,2,4,4,$'
expect_count 3000 '^wrong[0-9]*,1,2,3,4,.*Judged from your own x'
expect_count 3000 '^hasty[0-9]*,2,1,3,4,.*Rounded too soon'

# One mistake, carried through 500 steps.
awk 'BEGIN {
  print "trailing zeros: significant\nmeasured start = 1.5\nstep s0 = start"
  for (n = 1; n < 500; n++) print "step s" n " = s" n - 1 " + 1"
}' > problem
awk 'BEGIN {
  printf "student"; for (n = 0; n < 500; n++) printf ",s%d", n
  printf "\nJo"; for (n = 0; n < 500; n++) printf ",%d.5", n + 7
  print ""
}' > answers
"$PROGRAM" mark problem answers > out
expect_count 1 '^Jo: 999/1000$'

# With no answers to rule them out, every rounding in 300 steps is followed to the last.
awk 'BEGIN {
  print "trailing zeros: significant\nmeasured start = 1.237\nmeasured rate = 1.0031\nstep s0 = start"
  for (n = 1; n < 300; n++) print "step s" n " = s" n - 1 " * rate"
}' > problem
awk 'BEGIN {
  printf "student"; for (n = 0; n < 300; n++) printf ",s%d", n
  printf "\nJo"; for (n = 1; n < 300; n++) printf ","
  print ",3.121"
}' > answers
"$PROGRAM" mark problem answers > out
expect_count 1 '^Jo: 2/600$'

# One wrong sign before a root excuses every blank that follows from it.
awk 'BEGIN {
  print "trailing zeros: significant\nmeasured start = 1.5\nstep s0 = start\nstep s1 = sqrt(s0)"
  for (n = 2; n < 300; n++) print "step s" n " = s" n - 1 " + 1"
}' > problem
awk 'BEGIN {
  printf "student"; for (n = 0; n < 300; n++) printf ",s%d", n
  printf "\nJo,-1.5"; for (n = 1; n < 300; n++) printf ","
  print ""
}' > answers
code=0
"$PROGRAM" mark problem answers > out 2> err || code=$?
[ "$code" = 1 ] || { echo "expected exit code 1, but got $code"; exit 1; }
expect_count 1 '^Jo: 599/600$'
expect_count 299 'Check by hand'

# Answers at and beyond the limits don't hold up the rest of the class.
printf 'trailing zeros: significant\nmeasured a = 2.0\nstep x = a\nstep y = x^(1/3) + 1 / x\n' > problem
printf 'student,x,y\nA,9.9e999,1e-999\nB,1e-999,1e999\nC,1e999999999,1\nD,2.0,1.8\n' > answers
code=0
"$PROGRAM" mark problem answers > out 2> err || code=$?
[ "$code" = 1 ] || { echo "expected exit code 1, but got $code"; exit 1; }

# A's own 1 / x is out of range, and so is C's x itself.
printf "sigfig: check A's y by hand\nsigfig: check C's x by hand\n" | diff - err
expect_count 1 '^D: 4/4$'

# Five mistakes meet in one step, which takes the search to its widest.
awk 'BEGIN {
  print "trailing zeros: significant\nmeasured d = 3.43"
  for (n = 1; n <= 5; n++) print "step s" n " = d / 3"
  print "step total = sqrt(s1 * s2) + s3 * s4 * s5"
}' > problem
awk 'BEGIN {
  print "student,s1,s2,s3,s4,s5,total"
  for (n = 0; n < 30; n++) print "Jo" n ",1.1,1.1,1.1,1.1,1.1,2.4"
}' > answers
"$PROGRAM" mark problem answers > out
expect_count 30 '^Jo[0-9]*: 7/12$'

# A whole school's lab. Missing, impossible and extreme values change nobody else's marks.
cat > problem <<'END'
trailing zeros: significant
reading start = 0.50
reading end = 24.85
own exact n = 2
step used = end - start
step power = used^n
END
awk 'BEGIN {
  print "student,start,end,n,used,power"
  for (n = 0; n < 2000; n++) {
    print "right" n "," n ".25," n + 2 ".50,2,2.25,5.06"
    print "rough" n "," n ".25," n + 2 ".5,2,2.3,5.1"
    print "absent" n ",,,,,"
    print "stuck" n "," n ".25," n ".25,-1,0.00,"
    print "wild" n ",1e-999,9.9e999,1e999,1,1"
  }
}' > answers
code=0
"$PROGRAM" mark problem answers --csv > out 2> err || code=$?
[ "$code" = 1 ] || { echo "expected exit code 1, but got $code"; exit 1; }
expect_count 2000 '^right[0-9]*,1,1,2,2,6,6,$'
expect_count 2000 '^rough[0-9]*,1,0,2,2,5,6,.*Judged from your own end'
expect_count 2000 '^absent[0-9]*,0,0,0,0,0,6,'
expect_count 2000 '^stuck[0-9]*,1,1,2,2,6,6,.*your own values leave'
expect_count 2000 '^wild[0-9]*,0,0,2,2,4,6,.*your own values leave'

# A hundred badly recorded readings meet in one step.
awk 'BEGIN {
  print "trailing zeros: significant"
  for (n = 0; n < 100; n++) print "reading r" n " = 1.25"
  printf "step total = r0"; for (n = 1; n < 100; n++) printf " + r%d", n
  print ""
}' > problem
awk 'BEGIN {
  printf "student"; for (n = 0; n < 100; n++) printf ",r%d", n
  printf ",total\nJo"; for (n = 0; n < 50; n++) printf ",1.5,1.502"
  print ",150.1"
}' > answers
"$PROGRAM" mark problem answers > out
expect_count 1 '^Jo: 2/102$'

# Half of them are rounded off.
awk 'BEGIN {
  printf "student"; for (n = 0; n < 100; n++) printf ",r%d", n
  printf ",total\nJo"; for (n = 0; n < 100; n++) printf ",1.504"
  print ",150.20"
}' > answers
"$PROGRAM" mark problem answers > out
expect_count 1 '^Jo: 2/102$'

# All hundred are left unconverted, after losing their marks or keeping them.
sed 's/= 1.25$/= 1.25 mL/' problem > with_units
awk 'BEGIN {
  printf "student"; for (n = 0; n < 100; n++) printf ",r%d", n
  printf ",total\nJo"; for (n = 0; n < 100; n++) printf ",1.50 L"
  printf ",150.00\nAl"; for (n = 0; n < 100; n++) printf ",0.00150 L"
  print ",0.15000"
}' > answers
"$PROGRAM" mark with_units answers > out
expect_count 1 '^Jo: 2/102$'
expect_count 1 '^Al: 101/102$'

# 3.14 for pi and an unconverted value are paid for, and then used all through 100 blank steps.
awk 'BEGIN {
  print "trailing zeros: significant\nown measured m = 1.2345 g\nmeasured k = 1.0000"
  print "step rim = pi * k\nstep s0 = m"
  for (n = 1; n <= 100; n++) print "step s" n " = s" n - 1 " + pi * m"
}' > problem
awk 'BEGIN {
  printf "student,m,rim"; for (n = 0; n <= 100; n++) printf ",s%d", n
  printf "\nJo,2.0000 mg,3.1400,2.0000"; for (n = 1; n < 100; n++) printf ","
  print ",630.0000"
}' > answers
"$PROGRAM" mark problem answers > out
expect_count 1 '^Jo: 4/204$'

# A whole school uses prefixes, and a third of it passes the limits by doing so.
printf 'trailing zeros: significant\nreading side = 2.12 cm\nstep edges = 12 * side [cm]\n' > problem
awk 'BEGIN {
  print "student,side,edges"
  for (n = 0; n < 3000; n++) {
    print "right" n ",21.2 mm,0.254 m\nlong" n ",21.24 mm,254 mm\nwild" n ",1e-999 nm,1e999 km"
  }
}' > answers
code=0
"$PROGRAM" mark problem answers --csv > out 2> err || code=$?
[ "$code" = 1 ] || { echo "expected exit code 1, but got $code"; exit 1; }
expect_count 3000 '^right[0-9]*,1,2,3,3,.*Read as 25.4 cm."$'
expect_count 3000 '^long[0-9]*,0,2,2,3,.*Read as 25.4 cm. Judged from your own side."$'
expect_count 3000 '^wild[0-9]*,0,0,0,3,".side. Check by hand'

# Marks that couldn't be saved mustn't look like success.
if [ -w /dev/full ]; then
  code=0
  "$PROGRAM" key problem > /dev/full 2> err || code=$?
  [ "$code" = 3 ] || { echo "expected exit code 3, but got $code"; exit 1; }
fi
