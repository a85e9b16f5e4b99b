expect direction("snap_2", "snap_10") == :rise
expect direction("10", "0") == :fall
expect direction("snap_009", "snap_10") == :rise
expect direction("snap_07_z3", "snap_7_z2") == :fall
expect direction("snap_1_z9", "snap_2_z8") == :rise

// A point or a sign is no part of a number.
expect direction("z0.5", "z0.25") == :rise
expect direction("t-2", "t-1") == :fall

expect direction("snap_7", "snap_007") is none
expect direction("snap_1.a", "snap_2.b") is none
expect direction("snap_1", "snap_2.0") is none
expect direction("1a", "a2") is none
expect direction("a", "b") is none

expect warning(["s1"]) is none
expect warning(["s\n3", "s\n2", "s\n1", "t1", "t2"]) is some(line) and line.lines().size == 1
