// Which of a finder's lists are readable, and what becomes of the others.
import exec { Script }
import server/scenarios { read_file, remove_file }
import ../main { with_tool }
import ./helpers { build, build_from, lists, readable, rows, saved, table_of }

with scenarios

test "a list may have comments, blank space, CR LF, repeated particles and the largest numbers" {
  with_tool(() => {
    (largest, next) = ("18446744073709551615", "18446744073709551614")
    result = build_from(
      [
        "# finder 2.0\r\n\r\n{largest}: {largest} {largest} {next}\r\n 0 :\t0 1 2 \r\n",
        "{next}: 0 1 2 {largest}\n# done\n",
      ],
      "--on-disk 1 --comparisons 1 --encounters",
    )
    expect result.exit_code == 0
    expect result.stdout == table_of(["merger 0 {largest} 2 1 {next} 3 1"])
  })
}

test "an empty list is a readable snapshot with no clumps" {
  with_tool(() => {
    result = build_from(["", "1: 1 2 3\n2: 41 42 43\n"])
    expect result.exit_code == 0 and result.stdout == ""
    expect rows() == ["0 1 1 3 -1 -1 0 -", "1 1 2 3 -1 -1 0 -"]
  })
}

test "a list that repeats a clump is bridged, and uses up none of the look-ahead" {
  with_tool(() => {
    lists("a", "1: 1 2 3\n2: 11 12\n3: 21 22\n")
    lists("twice", "1: 1 2 3\n1: 11 12\n")
    Exec.register("fof", Script { code: 1 }, ["missing"])
    lists("d", "1: 1 2 3 11 12\n")
    lists("e", "1: 1 2 3 11 12 21 22\n")
    result = build("--look-ahead 1 --encounters a twice missing d e")
    expect result.exit_code == 3 and result.stderr.contains("already listed")
    expect result.stdout == table_of(["merger 0 2 2 3 1 3 2"])
  })
}

test "a list that's cut in the middle of a line is bridged" {
  with_tool(() => {
    whole = "1: 1 2 3\n2: 41 42 43\n"
    result = build_from([whole, "1: 1 2 3\n2: 41 4", whole])
    expect result.exit_code == 3 and result.stdout == "" and result.stderr.contains("cut short")
    expect rows() == [
      "0 2 1 3 -1 -1 0 -",
      "0 0 1 3 2 1 3 unreadable",
      "1 2 2 3 -1 -1 0 -",
      "1 0 2 3 2 2 3 unreadable",
    ]
  })
}

test "a list that's cut in a comment is unreadable too" {
  with_tool(() => {
    remove_file("out/trees.txt")
    result = build_from(["1: 1 2 3\n# finished in 4"])
    expect result.exit_code == 1 and result.stdout == "" and result.stderr.contains("cut short")
    expect read_file("out/trees.txt") is none
  })
}

test "wherever a list is cut, its clumps keep their true sizes, or it's said to be cut short" {
  whole = "# v2\r\n\n 12: 41 42\r\n3: 5 \n# end\n"
  printed = whole[..each(0..=whole.size)]
  with_tool(() => {
    result = build_from(["3: 9\n", printed])
    if printed.is_empty() or printed.ends_with("\n") {
      expect result.exit_code == 0 and rows().size == 1 + printed.count(":")
      expect rows().all(row => row.ends_with(" 12 2 -1 -1 0 -") or row.ends_with(" 3 1 -1 -1 0 -"))
    } else {
      expect result.exit_code == 3 and rows() == ["0 0 3 1 -1 -1 0 -"]
      expect saved().contains("(s1): unreadable: ") and saved().contains("cut short")
    }
  })
}

test "a list that's cut short, late or malformed isn't used" {
  (script, reason) = each(
    (Script { steps: [:stdout("5: 1\n")], code: 1 }, "the finder exited with 1"),
    (Script { steps: [:stdout("5: 1")], code: 1 }, "the finder exited with 1"),
    (
      Script { steps: [:stdout("5: 1\n6:")] },
      "line 2 of the finder's output: the list is cut short, with no line feed at its end",
    ),
    (Script { steps: [:stdout("5: 1\n"), :sleep(1h)] }, "the finder took over 10s"),
    (
      Script { steps: [:stdout("5: 1\n6:\n")] },
      "line 2 of the finder's output: the clump has no particles",
    ),
  )
  with_tool(() => {
    lists("a", "1: 1\n")
    Exec.register("fof", script, ["b"])
    lists("c", "2: 1\n")
    result = build("--timeout 10s a b c")
    expect result.exit_code == 3 and result.stderr.contains("b: unreadable: {reason}\n")
    expect rows() == ["0 2 2 1 -1 -1 0 -", "0 0 1 1 2 2 1 unreadable"]
  })
}

test "a finder or fetcher that leaves a process running makes its snapshot unreadable" {
  (option, role) = each(("", "finder"), ("--fetch get", "fetcher"))
  with_tool(() => {
    Exec.register("get", Script {})
    Exec.register("fof", readable())
    Exec.killed_leftovers.answer_next(true)
    expect build("{option} --on-disk 1 a b").exit_code == 3
    expect saved().contains("(a): unreadable: the {role} left a process running\n")
    expect rows() == ["0 1 1 1 -1 -1 0 -"]
  })
}
