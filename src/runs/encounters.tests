// Mergers and flybys: what --flybys moves, and what --encounters prints.
import exec { Script }
import server/scenarios { main_host, start_command, wait }
import ../main { with_tool }
import ./helpers { build, build_from, lists, readable_after, rows, saved, table_of }

with scenarios

// Clump 2 is stripped, falls into clump 1 and comes out again.
const passage: List<Str> = [
  "1: 1 2 3 4 5 6 7 8\n2: 11 12 13 14 15\n",
  "1: 1 2 3 4 5 6 7\n2: 11 12 13\n",
  "1: 1 2 3 4 5 6 7 11 12 13\n",
  "1: 1 2 3 4 5 6 7 13\n2: 11 12\n",
]

test "a merger is listed with both peak masses" {
  with_tool(() => {
    result = build_from(passage, "--encounters")
    expect result.exit_code == 0 and result.stdout == table_of(["merger 1 2 5 2 1 8 3"])
    expect rows() == [
      "0 3 1 8 -1 -1 0 -",
      "0 2 1 10 3 1 8 -",
      "0 1 1 7 2 1 7 -",
      "0 0 1 8 1 1 7 -",
      "0 1 2 3 2 1 3 -",
      "0 0 2 5 1 2 3 -",
      "1 3 2 2 -1 -1 0 -",
    ]
  })
}

test "a clump that shares too few with its host merges later, when it shares enough" {
  with_tool(() => {
    result = build_from(
      [
        "1: 1 2 3 4\n2: 11 12\n3: 21 22 23\n",
        "1: 1 2 3 4 11 12 21\n",
        "1: 1 2 3 4 11 12 21 22 23\n",
      ],
      "--min-shared 2 --encounters",
    )
    expect result.exit_code == 0
    expect result.stdout == table_of(["merger 0 2 2 1 1 4 2", "merger 0 3 3 2 1 7 3"])
  })
}

test "a clump that two hosts share equally merges into the one with the lower number" {
  with_tool(() => {
    result = build_from(
      ["1: 1 2 3\n2: 4 5 6 7\n3: 11 12\n", "10: 4 5 6 7 11\n9: 1 2 3 12\n"],
      "--encounters",
    )
    expect result.exit_code == 0 and result.stdout == table_of(["merger 0 3 2 1 9 3 1"])
  })
}

test "of progenitors that share equally, all but the latest with the lowest number are mergers" {
  with_tool(() => {
    result =
      build_from(["1: 1 2 7 8 9\n", "5: 5 6\n4: 3 4 10\n", "6: 1 2 3 4 5 6\n"], "--encounters")
    expect result.exit_code == 0
    expect result.stdout == table_of(["merger 0 1 5 2 6 3 2", "merger 1 5 2 2 6 3 2"])
  })
}

test "a subclump that stays in its host is no encounter, and the heading is still printed" {
  with_tool(() => {
    nested = "1: 1 2 3 4 5 6 11 12\n2: 11 12\n"
    result = build_from([nested, nested], "--flybys --encounters")
    expect result.exit_code == 0 and result.stdout == table_of([])
    expect rows()
      == ["0 1 1 8 -1 -1 0 -", "0 0 1 8 1 1 6 -", "1 1 2 2 -1 -1 0 -", "1 0 2 2 1 2 2 -"]
  })
}

test "a clump that comes out again is a flyby, and keeps its branch" {
  with_tool(() => {
    result = build_from(passage, "--flybys --encounters")
    expect result.exit_code == 0 and result.stdout == table_of(["flyby 1 2 5 2 1 8 3"])
    expect rows() == [
      "0 3 1 8 -1 -1 0 -",
      "0 2 1 10 3 1 8 -",
      "0 1 1 7 2 1 7 -",
      "0 0 1 8 1 1 7 -",
      "1 3 2 2 -1 -1 0 -",
      "1 1 2 3 3 2 2 hidden",
      "1 0 2 5 1 2 3 -",
    ]
  })
}

test "a host that caught half of a clump is listed, but not one that only caught strays" {
  with_tool(() => {
    apart = "1: 1 2 3 4 5 6\n2: 11 12 13\n3: 21 22 23 24\n"
    result = build_from([apart, "1: 1 2 3 4 5 6 11 21 22\n", apart], "--flybys --encounters")
    expect result.exit_code == 0 and result.stdout == table_of(["flyby 0 3 4 1 1 6 2"])
    expect rows() == [
      "0 2 1 6 -1 -1 0 -",
      "0 1 1 9 2 1 6 -",
      "0 0 1 6 1 1 6 -",
      "1 2 2 3 -1 -1 0 -",
      "1 0 2 3 2 2 3 hidden",
      "2 2 3 4 -1 -1 0 -",
      "2 0 3 4 2 3 4 hidden",
    ]
  })
}

test "clumps that come out as one are flybys, and then merge there" {
  with_tool(() => {
    result = build_from(
      [
        "1: 1 2 3 4 5 6\n2: 11 12\n3: 21 22 23\n",
        "1: 1 2 3 4 5 6 11 12 21 22 23\n",
        "1: 1 2 3 4 5 6\n7: 11 12 21 22 23\n",
      ],
      "--flybys --encounters",
    )
    expect result.exit_code == 0
    expect result.stdout
      == table_of(["flyby 0 2 2 1 1 6 2", "flyby 0 3 3 1 1 6 3", "merger 0 2 2 2 7 3 2"])
    expect rows() == [
      "0 2 1 6 -1 -1 0 -",
      "0 1 1 11 2 1 6 -",
      "0 0 1 6 1 1 6 -",
      "1 2 7 5 -1 -1 0 -",
      "1 0 3 3 2 7 3 hidden",
      "1 0 2 2 2 7 2 hidden",
    ]
  })
}

test "a clump that gives its host most of its particles may still lose a tie, and fly by" {
  with_tool(() => {
    result = build_from(
      ["1: 1 2 3\n", "2: 3 4 5\n", "3: 1 2 3 4 5\n", "1: 1 2\n2: 3 4 5\n"],
      "--flybys --encounters --min-shared 2",
    )
    expect result.exit_code == 0 and result.stdout == table_of(["flyby 0 1 3 2 3 3 3"])
    expect rows().has("0 0 1 3 3 1 2 vanished+hidden")
  })
}

test "peak masses follow a branch through a flyby" {
  with_tool(() => {
    result = build_from(passage + [passage[2]], "--flybys --encounters")
    expect result.stdout == table_of(["flyby 1 2 5 2 1 8 3", "merger 3 2 5 4 1 10 2"])
  })
}

test "a link that's moved is marked with each reason for its gap" {
  with_tool(() => {
    lists("a", "1: 1 2 3 4\n2: 11 12\n")
    Exec.register("fof", Script { code: 1 }, ["b"])
    lists("c", "1: 1 2 3 4\n")
    lists("d", "1: 1 2 3 4 11 12\n")
    lists("e", "1: 1 2 3 4\n2: 11 12\n")
    result = build("--flybys a b c d e")
    expect result.exit_code == 3 and result.stdout == "" and Exec.calls.size == 5
    expect rows() == [
      "0 4 1 4 -1 -1 0 -",
      "0 3 1 6 4 1 4 -",
      "0 2 1 4 3 1 4 -",
      "0 0 1 4 2 1 4 unreadable",
      "1 4 2 2 -1 -1 0 -",
      "1 0 2 2 4 2 2 unreadable+vanished+hidden",
    ]

    // The clump may also vanish, or be passed over a second time, after it has met its host.
    for (between, gap) in [("b", "unreadable+hidden"), ("c", "vanished+hidden"), ("d", "hidden")] {
      _ = build("--flybys a d {between} e")
      expect rows().last() == "1 0 2 2 3 2 2 {gap}"
    }
  })
}

test "a clump stays a merger if it leaves most of itself in the host, or comes out too late" {
  with_tool(() => {
    result = build_from(
      [
        "1: 1 2 3 4 5\n2: 11 12\n3: 21 22 23\n",
        "1: 1 2 3 4 5 11 12 21 22 23\n",
        "1: 1 2 3 4 5 11 21 22 23\n2: 12\n",
        "1: 1 2 3 4 5 11\n2: 12\n3: 21 22 23\n",
      ],
      "--flybys --encounters --look-ahead 2",
    )
    expect result.exit_code == 0
    expect result.stdout == table_of(["merger 0 2 2 1 1 5 2", "merger 0 3 3 1 1 5 3"])
    expect rows() == [
      "0 3 1 6 -1 -1 0 -",
      "0 2 1 9 3 1 6 -",
      "0 1 1 10 2 1 9 -",
      "0 0 1 5 1 1 5 -",
      "0 0 3 3 1 1 3 -",
      "0 0 2 2 1 1 2 -",
      "1 3 2 1 -1 -1 0 -",
      "1 2 2 1 3 2 1 -",
      "2 3 3 3 -1 -1 0 -",
    ]
  })
}

test "a clump stays a merger if it comes out as one that has a progenitor" {
  with_tool(() => {
    result = build_from(
      ["1: 1 2 3 4\n2: 11 12 13\n", "1: 1 2 3 4 11 12 13\n", "1: 1 2\n2: 11 12 13\n"],
      "--flybys --encounters",
    )
    expect result.exit_code == 0 and result.stdout == table_of(["merger 0 2 3 1 1 4 3"])
    expect rows() == [
      "0 2 1 2 -1 -1 0 -",
      "1 2 2 3 -1 -1 0 -",
      "1 1 1 7 2 2 3 -",
      "1 0 1 4 1 1 4 -",
      "1 0 2 3 1 1 3 -",
    ]
  })
}

test "a run that fails prints no encounters" {
  (finder_code, denied) = each((1, "elsewhere"), (0, "out/trees.txt"))
  with_tool(() => {
    Exec.register("fof", Script { ..readable_after(10s), code: finder_code })
    process = start_command("--finder fof --out out --encounters a b")
    wait(1s)
    main_host().edit_disk(disk => disk.denied = [denied])
    expect process.wait_for_exit(1m) == 1 and process.stdout() == ""
    main_host().edit_disk(disk => disk.denied = [])
    expect saved() == "old trees"
  })
}

test "if the encounters can't be printed, the trees stay and the run fails" {
  finder_code = each(0, 1)
  with_tool(() => {
    lists("a", "1: 1\n", 10s)
    Exec.register("fof", Script { code: finder_code }, ["b"])
    process = start_command("--finder fof --out out --encounters a b")
    process.close_output()
    expect process.wait_for_exit(1m) == 1 and rows() == ["0 0 1 1 -1 -1 0 -"]
    expect process.stderr().contains("wrote the trees, but couldn't print the encounters")
  })
}
