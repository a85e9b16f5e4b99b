test "clumps come in order of id, and members in order of particle" {
  catalog = parse("9: 30 10\n2: 20 30\n")
  expect catalog.clumps == [Clump { id: 2, particles: 2 }, Clump { id: 9, particles: 2 }]
  expect catalog.members.map(member => "{member.particle}/{member.clump}").join(" ")
    == "10/9 20/2 30/2"
}

test "comments, blank lines and extra spaces are ignored" {
  expect parse("# finder 2.0\r\n\r\n 1 :\t5  6 \r\n") == parse("1: 5 6\n")
}

test "a snapshot may have no clumps" { expect parse("").clumps.is_empty() }

test "a repeated particle counts once" {
  expect parse("1: 5 6 5 5\n2: 5\n") == parse("1: 5 6\n2: 5\n")
}

test "a clump's size is all the different particles that it lists, and not those that it keeps" {
  catalog = parse("1: 1 2 3 4\n2: 4 5 6\n3: 1 1 1 1 1 2\n4: 3 7\n")
  expect catalog.clumps.map(clump => clump.particles) == [4, 3, 2, 2]
  expect catalog.members.map(member => member.clump) == [3, 3, 4, 2, 2, 2, 4]
}

test "numbers use all 64 bits" {
  catalog = parse("18446744073709551615: 18446744073709551615 0 9223372036854775808\n")
  expect catalog.members.map(member => member.particle) == [0, 1 << 63, u64.max_value()]
  expect catalog.clumps[0].id == u64.max_value()
}

test "a bad line is refused with its number" {
  expect parse("# note\n{each("1 2 3", "x: 1", "-1: 1", ": 1")}\n") fails BadLine {
    number: 2,
    problem: :bad_clump,
  }

  expect parse("1: {each("-1", "1.5", "2: 3", "18446744073709551616")}\n") fails BadLine {
    number: 1,
    problem: :bad_particle,
  }

  expect parse("1: 2\n2:\n") fails BadLine { number: 2, problem: :no_particles }
  expect parse("4: 1\n3: 2\n4: 3\n") fails BadLine { number: 3, problem: :repeated_clump }
}

test "a list with no line feed at its end is cut short, whatever else is wrong in it" {
  first = each("1: 1", "", "x", "1:", "1: x", "2: 1")
  last = each("2: 2", "2:", "2", "# done", " ", "2: 2\r")
  expect parse("{first}\n{last}") fails BadLine { number: 2, problem: :cut_short }
}

test "a catalog has each particle that was listed, in the smallest clump that lists it" (
  listed: List<Member>,
) {
  var lines = Map<ClumpId, Text>()
  for member in listed {
    lines.get_or_insert(member.clump, "{member.clump}:").add(" {member.particle}")
  }

  catalog = parse(lines.values().map(line => "{line}\n").join(""))
  distinct = Set.of(listed)
  sizes =
    Map.of(listed, member => (member.clump, distinct.count(each => each.clump == member.clump)))
  smallest_first = listed.sorted_by(member => (sizes[member.clump], member.clump))
  owners = listed.filter_map(
    member => smallest_first.first_where(each => each.particle == member.particle)
  )
  expect Set.of(catalog.members) == Set.of(owners) and catalog.clumps.size == lines.size
  for clump in catalog.clumps { expect clump.particles == sizes[clump.id] }
}

test "a damaged listing is read or refused, without a panic" (position: u8, byte: u8) {
  var listing = copy "# note\n1: 10 11\n\n2: 11 12\n".bytes
  listing[Int(position) % listing.size] = byte
  _ = parse(listing) catch e { expect 1 <= e.number <= 5 }
}
