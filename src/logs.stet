// A log as it was measured at the landing. Positions are counted from the butt.

// No tree comes near these bounds. They're here so that exact volumes fit in an Int.
pub const max_length_cm = 20_000
pub const max_diameter_mm = 20_000

pub const full_circle = 360

pub type Centimeters = Int where 0 <= it <= max_length_cm
pub type Length = Int where 1 <= it <= max_length_cm  // in centimeters
pub type Diameter = Int where 1 <= it <= max_diameter_mm  // in millimeters, under the bark
pub type Bearing = Int where 0 <= it < full_circle  // in degrees clockwise, seen from the butt
pub type Angle = Int where 1 <= it <= full_circle  // in degrees

pub type Volume = Decimal(4)  // in cubic meters

// A rotten core is a cylinder around the pith. A split wedge runs from the pith to the bark.
// A charred or rotten shell is all the wood outside a cylinder around the pith.
pub type Shape =
  | core(diameter: Diameter)
  | wedge(start: Bearing, width: Angle)
  | shell(diameter: Diameter)

pub data Defect { from: Centimeters, to: Centimeters, shape: Shape } where from < to

pub data Timber { length: Length, butt: Diameter, top: Diameter, defects: List<Defect> = [] }
