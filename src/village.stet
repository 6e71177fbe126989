// The village's lanes and places. Each stretch of lane takes a turn to walk.

pub const width = 7
pub const height = 5

// A letter is a place, + is a corner, and - and | are the lanes between them.
const plan: [Str; 9] = [
  "P-+-+ S-+-+-G",
  "  | | |   |  ",
  "W-+ +-+-M +-+",
  "  | |   |   |",
  "  H-+-+ +-+-A",
  "  |   |   |  ",
  "+-+-+ +-J-+-+",
  "|   |   |   |",
  "B   N-+-+   F",
]

pub table Place | letter: u8 | title: Str {
  home          | 'H'        | "Home"
  well          | 'W'        | "Well"
  pagoda        | 'P'        | "Pagoda"
  scholar       | 'S'        | "Scholar"
  mill          | 'M'        | "Mill"
  garden        | 'G'        | "Garden"
  hall          | 'A'        | "Hall"
  joiner        | 'J'        | "Joiner"
  ferry         | 'F'        | "Ferry"
  widow         | 'N'        | "Bà Nụ"
  buffalo       | 'B'        | "Buffalo"
}

pub table Direction | across: Int | down: Int {
  north             | 0           | -1
  south             | 0           | 1
  west              | -1          | 0
  east              | 1           | 0
}

pub type Across = Int where 0 <= it < width
pub type Down = Int where 0 <= it < height
pub data Spot { x: Across, y: Down }

pub const spots: List<Spot> =
  List.filled_by(width * height, i => Spot { x: i % width, y: i / width })

fn Spot.mark(self) -> u8 { plan[2 * @y][2 * @x] }

pub fn Place.spot(self) -> Spot {
  spots.first_where(spot => spot.mark() == @letter) else panic("every place is on the plan")
}

pub const home = Place.home.spot()

// Returns where the lane in this direction leads, or none if there isn't one.
pub fn Spot.next(self, direction: Direction) -> Spot? {
  claim if result is some(spot) { (spot.x - @x).abs() + (spot.y - @y).abs() == 1 }

  to = Spot { x: try Across.of(@x + direction.across), y: try Down.of(@y + direction.down) }
  if plan[@y + to.y][@x + to.x] == ' ' { none } else { to }
}

// Returns the turns that the shortest walk takes.
pub fn distance(from: Spot, to: Spot) -> Size {
  var reached: List<Spot> = [from], turns = 0
  while not reached.has(to) {
    further = reached.flat_map(spot => Direction.all.filter_map(direction => spot.next(direction)))
    known = reached.size
    for spot in further { reached.push_unique(spot) }
    if reached.size == known { panic("lanes join every spot that can be walked to") }
    turns += 1
  }

  turns
}

// Returns the first step of a shortest walk, or none if she's there already.
pub fn way(from: Spot, to: Spot) -> Direction? {
  turns = distance(from, to)
  Direction.all.first_where(
    direction => from.next(direction) is some(spot) and distance(spot, to) < turns
  )
}
