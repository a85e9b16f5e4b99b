// One snapshot's particle list, and how it's read from what the finder prints.

pub type ClumpId = u64

// `particles` is the clump's mass, so it includes those that count for a smaller clump.
pub data Clump { id: ClumpId, particles: Int }

// Says that a particle is in a clump.
pub data Member { particle: u64, clump: ClumpId }

// The members' order lets two catalogs be compared in one pass.
pub type Catalog { pub readonly clumps: List<Clump>, pub readonly members: List<Member> }
  where every i in 1..clumps.size { clumps[i - 1].id < clumps[i].id }
  // No particle is in a clump that isn't listed, so no link can lead to one.
  claim every member in @members { has_clump(@clumps, member.clump) }
  // A particle counts for just one clump.
  claim every i in 1..@members.size { @members[i - 1].particle < @members[i].particle }

pub spec fn has_clump(clumps: [Clump], id: ClumpId) -> Bool {
  any clump in clumps { clump.id == id }
}

pub table Problem | message: Str {
  bad_clump       | "expected a clump number and a colon"
  bad_particle    | "expected particle numbers from 0 to 2^64 - 1"
  no_particles    | "the clump has no particles"
  repeated_clump  | "the clump was already listed"
  cut_short       | "the list is cut short, with no line feed at its end"
}

pub data BadLine { number: Int, problem: Problem }

type ClumpLine { number: Int, id: ClumpId, particles: [u8] }

// Reads a line such as "7: 101 102 103" for each clump. The order of lines and of particles makes
// no difference, and a particle that's repeated in a clump counts once.
pub fn parse(listing: [u8]) -> Catalog {
  // Part of a line is never taken for all of it, and no other fault hides the cut.
  claim (fails BadLine { problem: :cut_short, .. })
    == not (listing.is_empty() or listing.last() == '\n')

  if not listing.is_empty() and not listing.ends_with("\n") {
    fail BadLine { number: listing.split('\n').count(), problem: :cut_short }
  }

  var sizes = Map<ClumpId, Int>(), members = List<Member>()
  for line in clump_lines(listing) {
    number = line.number
    if sizes.has(line.id) { fail BadLine { number, problem: :repeated_clump } }

    start = members.size
    for word in line.particles.words() {
      invariant every member in members { sizes.has(member.clump) or member.clump == line.id }

      particle = word.to_u64() else fail BadLine { number, problem: :bad_particle }
      members.push(Member { particle, clump: line.id })
    }

    if members.size == start { fail BadLine { number, problem: :no_particles } }
    sizes[line.id] = members.size - start
  }

  // The sort is stable, so each particle's clumps stay in order of id.
  members.sort_by_int(member => sort_key(member.particle))
  for i in 1..members.size {
    invariant every member in members { sizes.has(member.clump) }

    if members[i] == members[i - 1] { sizes[members[i].clump] -= 1 }
  }

  Catalog.new(sizes, members)
}

// Keeps each particle only for its smallest clump, since a host may list its subclumps' too.
fn Catalog.new(sizes: Map<ClumpId, Int>, take members: List<Member>) -> Catalog {
  proved require every member in members { sizes.has(member.clump) }
  proved require every i in 1..members.size { members[i - 1].particle <= members[i].particle }
  claim every member: Member {
    result.members.has(member) == is_innermost(member, old members, sizes)
  }

  // The list can be large, so it's compacted in place, into its first `filled` items.
  spec listed = members
  var filled = 0
  for at in 0..members.size {
    invariant 0 <= filled <= at and members.size == listed.size
    invariant every i in at..members.size { members[i] == listed[i] }
    invariant at == 0 or (filled > 0 and members[filled - 1].particle == listed[at - 1].particle)
    invariant every i in 1..filled { members[i - 1].particle < members[i].particle }
    invariant every i in 0..filled { is_innermost(members[i], listed[..at], sizes) }
    invariant every j in 0..at {
      any i in 0..filled { members[i].particle == listed[j].particle }
    }

    member = members[at]
    if filled == 0 or members[filled - 1].particle != member.particle {
      members[filled] = member
      filled += 1
    } else {
      owner = members[filled - 1].clump
      if (sizes[member.clump], member.clump) < (sizes[owner], owner) {
        members[filled - 1] = member
      }
    }
  }

  members.truncate(filled)
  prove every member in members { sizes.has(member.clump) }
  clumps = sizes.map((id, particles) => Clump { id, particles })
  Catalog { clumps, members }
}

// The clump lists the particle. No smaller clump does, and no equal one with a lower number.
spec fn is_innermost(member: Member, listed: [Member], sizes: Map<ClumpId, Int>) -> Bool {
  listed.has(member) and every other in listed {
    if other.particle == member.particle {
      sizes.get(member.clump) is some(size)
        and sizes.get(other.clump) is some(other_size)
        and (size < other_size or (size == other_size and member.clump <= other.clump))
    }
  }
}

// Returns the lines in order of clump id, without blank lines and comments.
fn clump_lines(listing: [u8]) -> List<ClumpLine> {
  var lines = List<ClumpLine>(), number = 0
  for untrimmed in listing.split('\n') {
    number += 1
    line = untrimmed.trim()
    if line.is_empty() or line.starts_with("#") { continue }

    (label, some(particles)) = line.cut(':') else fail BadLine { number, problem: :bad_clump }
    id = label.trim().to_u64() else fail BadLine { number, problem: :bad_clump }
    lines.push(ClumpLine { number, id, particles })
  }

  lines.sort_by(line => line.id)
  lines
}

// Shifts a u64 into Int's range, keeping its order, since the radix sort only takes Ints.
fn sort_key(particle: u64) -> Int { Int(i128(particle) + Int.min_value()) }
