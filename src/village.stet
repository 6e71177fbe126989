// The village's lanes and places. Each stretch of lane takes a turn to walk.

pub const width = 7
pub const height = 5

// A letter is a place, + is a corner, and - and | are the lanes between them.
const plan: [Str; 9] = [
  "P-+-+ S-+-+-G",
  "  | | |   |  ",
  "W-+ +-+-M +-+",
  "  | |   |   |",
  "  H-+-+ +-+-A",
  "  |   |   |  ",
  "+-+-+ +-J-+-+",
  "|   |   |   |",
  "B   N-+-+   F",
]

pub table Place | letter: u8 | title: Str {
  home          | 'H'        | "Home"
  well          | 'W'        | "Well"
  pagoda        | 'P'        | "Pagoda"
  scholar       | 'S'        | "Scholar"
  mill          | 'M'        | "Mill"
  garden        | 'G'        | "Garden"
  hall          | 'A'        | "Hall"
  joiner        | 'J'        | "Joiner"
  ferry         | 'F'        | "Ferry"
  widow         | 'N'        | "Bà Nụ"
  buffalo       | 'B'        | "Buffalo"
}

pub table Direction | across: Int | down: Int {
  north             | 0           | -1
  south             | 0           | 1
  west              | -1          | 0
  east              | 1           | 0
}

pub type Across = Int where 0 <= it < width
pub type Down = Int where 0 <= it < height
pub data Spot { x: Across, y: Down }

pub const spots: List<Spot> =
  List.filled_by(width * height, i => Spot { x: i % width, y: i / width })

fn Spot.mark(self) -> u8 { plan[2 * @y][2 * @x] }

pub fn Place.spot(self) -> Spot {
  spots.first_where(spot => spot.mark() == @letter) else panic("every place is on the plan")
}

pub const home = Place.home.spot()

// Returns where the lane in this direction leads, or none if there isn't one.
pub fn Spot.next(self, direction: Direction) -> Spot? {
  claim if result is some(spot) { (spot.x - @x).abs() + (spot.y - @y).abs() == 1 }

  to = Spot { x: try Across.of(@x + direction.across), y: try Down.of(@y + direction.down) }
  if plan[@y + to.y][@x + to.x] == ' ' { none } else { to }
}

pub fn Spot.is_on_lanes(self) -> Bool { @mark() != ' ' }

// Returns none if either spot is off the lanes.
fn search(from: Spot, to: Spot) -> Size? {
  if not from.is_on_lanes() or not to.is_on_lanes() { return none }
  var reached: List<Spot> = [from], turns = 0
  while not reached.has(to) {
    further = reached.flat_map(spot => Direction.all.filter_map(direction => spot.next(direction)))
    known = reached.size
    for spot in further { reached.push_unique(spot) }
    if reached.size == known { panic("lanes join every spot that can be walked to") }
    turns += 1
  }

  turns
}

// The trip page asks for hundreds of these each time that it's drawn.
const distances: List<List<Size?>> = spots.map(from => spots.map(to => search(from, to)))

fn Spot.index(self) -> Size { @y * width + @x }

// The same as `distance`, with a value for every spot, as claims need.
pub spec fn turns_between(from: Spot, to: Spot) -> Int {
  claim result >= 0
  claim if from == to { result == 0 }

  distances[from.index()][to.index()] else 0
}

// Returns the turns that the shortest walk takes.
pub fn distance(from: Spot, to: Spot) -> Size {
  claim result == turns_between(from, to)
  claim from.is_on_lanes() and to.is_on_lanes() and (result == 0) == (from == to)

  distances[from.index()][to.index()] else panic("she keeps to the lanes")
}

// No walk is shorter than its distance, since a stretch of lane gains at most one turn.
pub proof fn no_short_cut(from: Spot, direction: Direction, to: Spot) {
  require from.is_on_lanes(), to.is_on_lanes()
  claim if from.next(direction) is some(spot) {
    turns_between(spot, to) >= turns_between(from, to) - 1
  }
}

spec fn is_closer(from: Spot, direction: Direction, to: Spot) -> Bool {
  from.next(direction) is some(spot) and turns_between(spot, to) < turns_between(from, to)
}

proof fn some_lane_is_closer(from: Spot, to: Spot) {
  require from.is_on_lanes(), to.is_on_lanes(), from != to
  claim is_closer(from, :north, to)
      or is_closer(from, :south, to)
      or is_closer(from, :west, to)
      or is_closer(from, :east, to) by {
    cases from.x
  }
}

// Returns the first step of a shortest walk, or none if she's there already.
pub fn way(from: Spot, to: Spot) -> Direction? {
  claim (result is none) == (from == to)
  claim if result is some(direction) {
    from.next(direction) is some(spot) and turns_between(spot, to) == turns_between(from, to) - 1
  }

  turns = distance(from, to)
  if from != to {
    proof some_lane_is_closer(from, to)
  }

  prove every direction: Direction {
    if from.next(direction) is some(spot) { turns_between(spot, to) >= turns - 1 }
  } by {
    no_short_cut(from, direction, to)
  }

  Direction.all.first_where(
    direction => from.next(direction) is some(spot) and distance(spot, to) < turns
  )
}
