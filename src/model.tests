// A slow, plain statement of what the trees should be. It uses none of the program's code.

// There are few clump and particle numbers, so that overlaps and ties are common.
pub type ClumpNumber = Int where 0 <= it <= 3
pub type Particle = Int where 0 <= it <= 7
pub type Few = Int where 1 <= it <= 3

// The members are none if the snapshot is unreadable. The finder takes `seconds` on it.
pub data Sky { members: List<(ClumpNumber, Particle)>?, seconds: u8 }

pub fn Sky.particles(self, clump: Int) -> Set<Int> {
  members = @members else return Set()
  Set.of(members.filter(member => member.0 == clump).map(member => Int(member.1)))
}

pub fn Sky.clumps(self) -> List<Int> {
  [0, 1, 2, 3].filter(clump => not @particles(clump).is_empty())
}

pub data Universe { skies: List<Sky>, look_ahead: Few, min_shared: Few }

// Returns the descendant's snapshot and clump, and the count of shared particles.
fn Universe.descendant(self, snapshot: Int, clump: Int) -> (Int, Int, Int)? {
  particles = @skies[snapshot].particles(clump)
  var tries = 0
  for later, sky in @skies {
    if later <= snapshot or sky.members is none or tries == @look_ahead { continue }
    tries += 1
    for shared in reverse @min_shared..particles.size + 1 {
      for other in sky.clumps() {
        if sky.particles(other).intersection(particles).size == shared {
          return (later, other, shared)
        }
      }
    }
  }

  none
}

fn Universe.root(self, snapshot: Int, clump: Int) -> (Int, Int) {
  (later, other, _) = @descendant(snapshot, clump) else return (snapshot, clump)
  @root(later, other)
}

fn Universe.link_columns(self, snapshot: Int, clump: Int) -> Text {
  (later, other, shared) = @descendant(snapshot, clump) else return "-1 -1 0 -"
  skipped = @skies[snapshot + 1..later]
  var marks = List<Text>()
  if skipped.is_empty() { marks.push("-") }
  if skipped.any(sky => sky.members is none) { marks.push("unreadable") }
  if skipped.any(sky => sky.members is not none) { marks.push("vanished") }
  "{later} {other} {shared} {marks.join("+")}"
}

// Returns a row for each clump, sorted as text.
pub fn Universe.rows(self) -> List<Text> {
  var roots = List<(Int, Int)>(), rows = List<Text>()
  for snapshot, sky in reverse @skies {
    for clump in sky.clumps() {
      root = @root(snapshot, clump)
      roots.push_unique(root)
      tree = roots.find(root) else panic("it was just added")
      size = sky.particles(clump).size
      rows.push("{tree} {snapshot} {clump} {size} {@link_columns(snapshot, clump)}")
    }
  }

  rows.sorted()
}
