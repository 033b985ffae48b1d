// Weights and lengths. The ranges are wider than any kiosk's scale, so that a reading which is far
// too high is recorded, and the kiosk is told which flights' limits it's over.

pub type Kg = Decimal(1)
pub type Weight = Kg where 0.1 <= it <= 9999.9
pub type Centimeters = Int where 1 <= it <= 9999
