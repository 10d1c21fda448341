// The value of `--walls`.

// The thickest wall or slab to expect, in centimeters.
pub type Thickness = Int where 1 <= it <= 200, "must be a whole number from 1 to 200"
