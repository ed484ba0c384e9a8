// Streets, their blocks, and the addresses on them.
import ./geometry { Point }
import ./names { Kind, Name }
import ./towns { Town }

pub type HouseNumber = Int where 1 <= it <= 999

// The stretch of a street between two corners. Its numbers rise from `start` to `end`.
pub data Block { low: HouseNumber, high: HouseNumber, start: Point, end: Point } where low <= high

pub fn Block.has(self, number: Int) -> Bool { @low <= number <= @high }

pub fn Block.ends_at(self, corner: Point) -> Bool { @start == corner or @end == corner }

pub data Street { town: Town, name: Name, kind: Kind, nickname: Text?, blocks: List<Block> }

pub fn Street.label(self) -> Text { "{@name.label} {@kind.label}" }

// Whether the two have the same name on their signs, in whatever town.
pub fn Street.is_named_like(self, other: Street) -> Bool {
  @name == other.name and @kind == other.kind
}

// What tells a street from all others, to someone who reads its sign and knows the town.
pub spec fn Street.identity(self) -> (Town, Name, Kind) { (@town, @name, @kind) }

pub fn Street.corners(self) -> List<Point> {
  @blocks.first_items(1).map(block => block.start) + @blocks.map(block => block.end)
}

pub fn Street.reaches(self, corner: Point) -> Bool { @blocks.any(block => block.ends_at(corner)) }

// Whether this is another street of the same town, and passes through the corner.
pub fn Street.crosses(self, street: Street, corner: Point) -> Bool {
  @town == street.town and not @is_named_like(street) and @reaches(corner)
}

// A door that exists. There's no way to make an Address whose number is off its street's blocks.
pub type Address {
  pub readonly street: Street,
  pub readonly block: Block,
  pub readonly number: HouseNumber,
}
  claim @street.blocks.has(@block) and @block.low <= @number <= @block.high

pub fn Street.address(self, number: HouseNumber) -> Address? {
  claim (result is none) == @blocks.all(block => number < block.low or number > block.high)
  claim if result is some(address) { address.street == self and address.number == number }

  block = try @blocks.first_where(block => block.has(number))
  Address { street: self, block, number }
}

pub fn Address.town(self) -> Town { @street.town }

pub fn Address.label(self) -> Text { "{@number} {@street.label()}" }

pub fn Address.full_label(self) -> Text { "{@label()}, {@town().label}" }

// How far along its block the door is, from 0 to 1.
pub fn Address.share_of_block(self) -> F64 {
  (F64(@number - @block.low) + 0.5) / F64(@block.high - @block.low + 1)
}

pub fn Address.point(self) -> Point { @block.start.toward(@block.end, @share_of_block()) }
