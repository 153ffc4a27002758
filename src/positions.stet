// Items, diets, categories and designs are all known by their positions in a list.

// Returns 0, 1, 2 and so on, for a list of this size.
pub fn positions(size: Size) -> List<Size> { List<Size>.filled_by(size, at => at) }
