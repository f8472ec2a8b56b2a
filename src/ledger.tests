import ./papers { chain, hasty, lab_scores, scores }

test "a second mistake costs a second mark" {
  expect scores(chain, "3.51;38.1;41.6") == [1, 1, 2]
  expect scores(chain, "3.51;28.08;31.59") == [1, 1, 2]
  expect scores(chain, "3.51;28.1;51.6") == [1, 2, 1]
}

test "one early rounding costs one mark, though it spoils several steps" {
  lines = "{hasty}\nstep z = x * 8\nstep w = y + z"
  expect scores(lines, "1.1;7.7;8.8;16.5") == [2, 1, 2, 2]
  expect scores(lines, "1.1;7.9;8.8;16.7") == [2, 2, 1, 2]
}

test "going on from a result that has already cost a mark isn't early rounding" {
  lines = "measured d = 7.51\nstep x = d / 3\nstep y = x * 3.9"
  expect scores(lines, "2.50;9.75") == [2, 1]
  expect scores(lines, "2.5;9.75") == [1, 2]
}

test "a rounded constant costs one mark, though it's used in several steps" {
  lines = "measured r = 2.5000\nstep area = pi * r^2\nstep rim = 2 * pi * r"
  expect scores(lines, "19.625;15.700") == [1, 2]
}

test "an early rounding costs one mark, though a misplaced point hides it" {
  // The second answer is ten times what -290 - 55 gives, and the third goes on from -290 too.
  lines = "measured a = 340\nstep x = 55 - a\nstep y = x - 55\nstep z = x * 3"
  expect scores(lines, "-290;-3500;-870") == [2, 0, 2]
  expect scores(lines, "-290;-3400;-870") == [2, 1, 1]
}

test "a rounding that was called a wrong value, or didn't show at first, is still paid for once" {
  given = "measured d = 46.37\nstep r = d / 2\n"
  expect scores("{given}step area = pi * r^2\nstep rim = pi * d", "32.19;1688;145.6") == [1, 1, 2]

  // By the student's three figures, 3.14 doesn't show in the volume, but does in the mass.
  lines = "measured d = 12.06\nmeasured a = 78.20\nstep r = d / 2\nstep h = a\n"
    + "step volume = pi * r^2 * h\nstep rim = pi * d\nstep mass = volume * 1.0903"
  expect scores(lines, "6.030;78.2;8.93e3;37.87;9.73e3") == [2, 1, 2, 1, 2]

  // It's hidden by too few figures in the rim, and by a miscopy in the volume.
  tin = "measured d = 17.66\nmeasured h = 90.94\nstep r = d / 2\n"
  expect scores(
    "{tin}step rim = pi * d\nstep base = pi * r^2\nstep side = rim * h",
    "8.830;55.5;244.8;5.04e3",
  ) == [2, 1, 1, 2]
  expect scores(
    "{tin}step volume = pi * r^2 * h\nstep rim = pi * d\nstep half = volume / 2.5000",
    "8.830;6.222e4;55.45;8906",
  ) == [2, 1, 1, 2]
}

// A made-up student found this one.
test "3.14 for pi is paid for where a retyped answer explains the same lost mark" {
  lines = "reading d = 12.06\nown measured m = 5123.4\nstep r = d / 2\n"
    + "step volume = pi * r^2 * 112.8\nstep density = m / volume\nstep ball = 4 * pi * r^3 / 3"
  expect lab_scores(lines, "11.2;5039.4", "7.86;1.11e4;0.454;735") == [1, 2, 1, 2]
}

test "an unconverted value is paid for where an early rounding goes with it, but that isn't" {
  lines = "own measured a = 2.50 g\nmeasured d = 3.4\nstep x = d / 3\nstep y = x * a * 2.8\n"
    + "step z = a * 2\nstep w = x * 8"
  expect lab_scores(lines, "2.50 mg", "1.1;7.7;5.00;8.8") == [2, 1, 2, 1]
}
