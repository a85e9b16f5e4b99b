// A slow, plain statement of what the trees should be. It uses none of the program's code.
import random

// There are few clump and particle numbers, so that overlaps and ties are common.
pub type ClumpNumber = Int where 0 <= it <= 3
pub type Particle = Int where 0 <= it <= 7
pub type Few = Int where 1 <= it <= 3

// The members are none if the snapshot is unreadable. The finder takes `seconds` on it.
pub data Sky { members: List<(ClumpNumber, Particle)>?, seconds: u8 }

pub fn Sky.particles(self, clump: Int) -> Set<Int> {
  members = @members else return Set()
  Set.of(members.filter(member => member.0 == clump).map(member => Int(member.1)))
}

pub fn Sky.clumps(self) -> List<Int> {
  [0, 1, 2, 3].filter(clump => not @particles(clump).is_empty())
}

// Leaves out each particle that's also in a smaller clump, or in an equal one with a lower number.
fn Sky.own_particles(self, clump: Int) -> Set<Int> {
  var own = @particles(clump)
  for other in @clumps() {
    if (@particles(other).size, other) < (@particles(clump).size, clump) {
      own = own.difference(@particles(other))
    }
  }

  own
}

// What a finder would print, with the clumps out of order.
pub fn Sky.listing(self) -> Text {
  lines = @clumps().map(clump => "{clump}: {@particles(clump).map(id => "{id}").join(" ")}\n")
  lines.reversed().join("")
}

// Generated lists are mostly short, so these are drawn from a seed. One sky in four is unreadable.
pub fn random_skies(seed: u64) -> List<Sky> {
  var rng = random.new(seed)
  List.filled_by(8, number => {
    members =
      List<(ClumpNumber, Particle)>.filled_by(rng.below(14), _ => (rng.below(4), rng.below(8)))
    is_readable = number == 4 or rng.below(4) > 0
    Sky { members: if is_readable { members } else { none }, seconds: u8(rng.below(60)) }
  })
}

// Flybys are rare in random skies. Here four galaxies keep their particles, but each may be missed
// or fall into another for a snapshot, and a particle may stray or be listed twice.
pub fn galaxy_skies(seed: u64) -> List<Sky> {
  var rng = random.new(seed)
  galaxies: List<List<Particle>> = [[0, 1, 2], [3, 4], [5, 6], [7]]
  List.filled_by(8, _ => {
    var members = List<(ClumpNumber, Particle)>()
    turn = rng.below(4)
    for galaxy, particles in galaxies {
      clump = if rng.below(3) == 0 { rng.below(4) } else { (galaxy + turn) % 4 }
      is_missed = rng.below(6) == 0
      for particle in particles {
        if rng.below(10) == 0 { members.push((rng.below(4), particle)) }
        if not is_missed and rng.below(10) > 0 { members.push((clump, particle)) }
      }
    }

    Sky { members: if rng.below(8) > 0 { members } else { none }, seconds: u8(rng.below(60)) }
  })
}

pub type LookAhead = Int where 1 <= it <= 6

pub data Universe { skies: List<Sky>, look_ahead: LookAhead, min_shared: Few, flybys: Bool = false }

pub fn Universe.exit_code(self) -> Int {
  if @clumps().is_empty() { return 1 }
  if @skies.any(sky => sky.members is none) { 3 } else { 0 }
}

// Returns the best match in each snapshot within the look-ahead that has one: its snapshot and
// clump, and the count of shared particles.
fn Universe.matches(self, snapshot: Int, clump: Int) -> List<(Int, Int, Int)> {
  particles = @skies[snapshot].own_particles(clump)
  var found = List<(Int, Int, Int)>(), tries = 0
  for later, sky in @skies {
    if later <= snapshot or sky.members is none or tries == @look_ahead { continue }
    tries += 1
    counts =
      sky.clumps().map(other => (other, sky.own_particles(other).intersection(particles).size))
    (other, shared) = counts.min_by(count => (-count.1, count.0)) else continue
    if shared >= @min_shared { found.push((later, other, shared)) }
  }

  found
}

// Each clump's snapshot and number, with its link if it has one.
type Links = Map<(Int, Int), (Int, Int, Int)>

fn Universe.plain_links(self) -> Links {
  var links = Map<(Int, Int), (Int, Int, Int)>()
  for (snapshot, clump) in @clumps() {
    if @matches(snapshot, clump).first() is some(link) { links[(snapshot, clump)] = link }
  }

  links
}

fn Universe.links(self) -> Links {
  plain = @plain_links()
  if not @flybys { return plain }

  var links = copy plain
  for (snapshot, clump), (later, host, _) in plain {
    if first_progenitor(plain, later, host) == (snapshot, clump) { continue }
    exits =
      @matches(snapshot, clump)[1..].filter(exit => first_progenitor(plain, exit.0, exit.1) is none)
    if exits.first() is some(exit) { links[(snapshot, clump)] = exit }
  }

  links
}

// The one that shares the most, then the latest, and then the one with the lowest number.
fn first_progenitor(links: Links, snapshot: Int, clump: Int) -> (Int, Int)? {
  progenitors = links.keys().filter(from => links[from].0 == snapshot and links[from].1 == clump)
  progenitors.min_by(from => (-links[from].2, -from.0, from.1))
}

fn Universe.link_columns(self, links: Links, snapshot: Int, clump: Int) -> Text {
  (later, other, shared) = links.get((snapshot, clump)) else return "-1 -1 0 -"
  skipped = @skies[snapshot + 1..later]
  var marks = List<Text>()
  if skipped.is_empty() { marks.push("-") }
  if skipped.any(sky => sky.members is none) { marks.push("unreadable") }
  passed_over = @matches(snapshot, clump).count(found => found.0 < later)
  if skipped.count(sky => sky.members is not none) > passed_over { marks.push("vanished") }
  if passed_over > 0 { marks.push("hidden") }
  "{later} {other} {shared} {marks.join("+")}"
}

// Returns each clump's snapshot and number: latest snapshot first, and then lowest number.
fn Universe.clumps(self) -> List<(Int, Int)> {
  var clumps = List<(Int, Int)>()
  for snapshot, sky in reverse @skies {
    for clump in sky.clumps() { clumps.push((snapshot, clump)) }
  }

  clumps
}

// Returns a clump's row, and then the branch of each progenitor, from the most shared to the least.
fn Universe.branch(self, links: Links, tree: Int, snapshot: Int, clump: Int) -> List<Text> {
  size = @skies[snapshot].particles(clump).size
  var rows: List<Text> = [
    "{tree} {snapshot} {clump} {size} {@link_columns(links, snapshot, clump)}",
  ]
  for shared in reverse 1..size + 1 {
    for (earlier, other) in @clumps() {
      if links.get((earlier, other)) == (snapshot, clump, shared) {
        rows.append(@branch(links, tree, earlier, other))
      }
    }
  }

  rows
}

// Returns a row for each clump, in the order that they should be written.
pub fn Universe.rows(self) -> List<Text> {
  links = @links()
  roots = @clumps().filter(clump => not links.has(clump))
  var rows = List<Text>()
  for tree, (snapshot, clump) in roots { rows.append(@branch(links, tree, snapshot, clump)) }
  rows
}

fn Universe.peak(self, links: Links, snapshot: Int, clump: Int) -> Int {
  size = @skies[snapshot].particles(clump).size
  (earlier, other) = first_progenitor(links, snapshot, clump) else return size
  max(size, @peak(links, earlier, other))
}

// Returns the rows that --encounters should print below its heading.
pub fn Universe.encounters(self) -> List<Text> {
  links = @links()
  var met = List<(Int, Int, Int, Int, Int, Text)>()
  for (snapshot, clump), (later, host, shared) in links {
    if first_progenitor(links, later, host) != (snapshot, clump) {
      met.push((later, host, snapshot, clump, shared, "merger"))
    }
  }

  for (snapshot, clump), (later, host, shared) in @plain_links() {
    link = links[(snapshot, clump)]
    if link.0 != later and F64(shared) >= F64(link.2) / 2.0 {
      met.push((later, host, snapshot, clump, shared, "flyby"))
    }
  }

  met.sorted().map(((later, host, snapshot, clump, shared, kind)) => {
    first = first_progenitor(links, later, host) else panic("a host has a progenitor")
    "{kind} {snapshot} {clump} {@peak(links, snapshot, clump)}"
      + " {later} {host} {@peak(links, first.0, first.1)} {shared}"
  })
}
