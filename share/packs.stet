// Cartons hold strips, and strips hold sachets.

pub type PackSize = Int where 2 <= it <= 1_000, "Enter a number from 2 to 1,000."

// How a product is packed.
pub data Packing { strips_per_carton: PackSize, sachets_per_strip: PackSize }

pub fn Packing.sachets_per_carton(self) -> Int { @strips_per_carton * @sachets_per_strip }
