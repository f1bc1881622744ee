// Lengths, and the sizes that the customer asks for.

pub type Millimeters = Decimal(1)
pub type Length = Millimeters where 0 < it <= 5_000
pub type Tolerance = Millimeters where 0 <= it <= 5_000

// A finished size, and how far under or over it the jeans may be.
pub data Target { size: Length, under: Tolerance, over: Tolerance }
  where under < size and over < size

pub type GroupLimit = Int where 1 <= it <= 12

// What a lot's plan has to meet.
pub data Terms { length: Target, width: Target, max_groups: GroupLimit }

// A size includes its tolerances.
pub fn Terms.has_same_sizes(self, other: Terms) -> Bool {
  @length == other.length and @width == other.width
}
