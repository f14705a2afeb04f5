// Neighbors differ a lot, and none is the red of a warning.
const hues = [255, 150, 315, 65, 205, 290, 115, 345]

// A symbol has the same hue wherever it's shown.
pub fn hue_of(id: Int) -> Int { hues[id % hues.size] }
