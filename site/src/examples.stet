const too_good: Str = embed "examples/too_good.txt"
const limits: Str = embed "examples/limits.txt"
const root_two: Str = embed "examples/root_two.txt"
const induction: Str = embed "examples/induction.txt"

// A first visit opens on the first of these.
pub const all: List<Text> = [too_good, limits, root_two, induction]
