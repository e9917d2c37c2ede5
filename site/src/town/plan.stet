// Where things are in Tidewell, on a map that's 800 wide and 560 high.
import ../rules/addresses { Door, side_of }

pub data Spot { x: F64, y: F64 }

pub fn Spot.distance_to(self, other: Spot) -> F64 { (@x - other.x).hypot(@y - other.y) }

// The part of a street between two junctions. Its numbers rise from `from`, with the odd ones on
// the left.
pub data Block { street: Text, first: Int, last: Int, from: Spot, to: Spot }

// Rows of junctions run from north to south, and each row runs from west to east.
const junctions: List<List<(F64, F64)>> = [
  [(62.0, 62.0), (232.0, 46.0), (402.0, 56.0), (572.0, 44.0), (742.0, 62.0)],
  [(54.0, 204.0), (226.0, 188.0), (398.0, 196.0), (572.0, 186.0), (746.0, 202.0)],
  [(60.0, 340.0), (232.0, 332.0), (404.0, 338.0), (576.0, 326.0), (746.0, 342.0)],
  [(70.0, 480.0), (240.0, 474.0), (410.0, 478.0), (578.0, 464.0)],
]

pub const blocks: List<Block> = eastward("Mill Lane", 0, 0, 2)
  + eastward("Hill Lane", 0, 2, 4)
  + eastward("High Street", 1, 0, 4)
  + eastward("Rose Walk", 2, 0, 1)
  + eastward("Market Street", 2, 1, 3)
  + eastward("Rope Walk", 2, 3, 4)
  + eastward("Mill Road", 3, 0, 1)
  + eastward("Quay Side", 3, 1, 3)
  + southward("Pear Row", 0, 0, 1)
  + southward("Peat Row", 0, 2, 3)
  + southward("Church Street", 1, 0, 2)
  + southward("Bell Street", 1, 2, 3)
  + southward("Station Road", 2, 0, 3)
  + southward("Chapel Street", 3, 0, 2)
  + southward("Well Street", 3, 2, 3)
  + southward("Hill Road", 4, 0, 1)
  + southward("Beacon Road", 4, 1, 2)

fn eastward(street: Str, row: Int, from_column: Int, to_column: Int) -> List<Block> {
  blocks_along(street, junctions[row][from_column..=to_column], 16)
}

fn southward(street: Str, column: Int, from_row: Int, to_row: Int) -> List<Block> {
  blocks_along(street, junctions[from_row..=to_row].map(row => row[column]), 12)
}

fn blocks_along(street: Str, corners: [(F64, F64)], numbers_each: Int) -> List<Block> {
  spots = corners.map(((x, y)) => Spot { x, y })
  List.filled_by(spots.size - 1, i => Block {
    street,
    first: i * numbers_each + 1,
    last: (i + 1) * numbers_each,
    from: spots[i],
    to: spots[i + 1],
  })
}

pub fn Block.length(self) -> F64 { @from.distance_to(@to) }

pub fn Block.degrees(self) -> F64 { (@to.y - @from.y).atan2(@to.x - @from.x).to_degrees() }

// The spot that's this far along the block, and this far to the right of the road's middle.
pub fn Block.spot(self, along: F64, right: F64) -> Spot {
  (dx, dy) = ((@to.x - @from.x) / @length(), (@to.y - @from.y) / @length())
  Spot { x: @from.x + dx * along - dy * right, y: @from.y + dy * along + dx * right }
}

const corner_gap = 32.0
const setback = 17.0

pub fn block_of(door: Door) -> Block {
  blocks.first_where(it => it.street == door.street and it.first <= door.number <= it.last)
    else panic("a door is missing from the plan")
}

pub fn spot_of(door: Door) -> Spot {
  block = block_of(door)
  share = F64((door.number - block.first) / 2) / F64((block.last - block.first) / 2)
  along = corner_gap + share * (block.length() - 2.0 * corner_gap)
  block.spot(along, if side_of(door.number) == :odd { -setback } else { setback })
}

pub table Landmark | title: Str    | x: F64 | y: F64 {
  orchard          | "orchard"     | 144.0  | 125.0
  church           | "church"      | 314.0  | 121.0
  station          | "station"     | 486.0  | 120.0
  school           | "school"      | 658.0  | 123.0
  park             | "park"        | 122.0  | 266.0
  town_hall        | "town hall"   | 315.0  | 263.0
  post_office      | "post office" | 487.0  | 261.0
  hospital         | "hospital"    | 660.0  | 264.0
  duck_pond        | "duck pond"   | 150.0  | 406.0
  brewery          | "brewery"     | 321.0  | 405.0
  fish_market      | "fish market" | 492.0  | 401.0
  lighthouse       | "lighthouse"  | 690.0  | 420.0
}

pub fn Landmark.distance_to(self, door: Door) -> F64 {
  spot_of(door).distance_to(Spot { x: @x, y: @y })
}
