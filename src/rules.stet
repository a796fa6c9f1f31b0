// The numbers in the owner's rules for flagged fabrics, which NOTES.md lists. They mustn't be
// tuned. Those that say what keeps a color are in color.stet, and those for tints are in
// tints.stet.

// A fabric with this much chroma is rescued from being washed out, and is owed a true hue.
pub const rescue_chroma = 8.0

// Such a fabric isn't left more than the poor hue's degrees out, if a recipe that's within the good
// hue's degrees adds no more than its price to the error.
pub const poor_hue = 10.0
pub const good_hue = 5.0
pub const good_hue_price = 0.5

// A flagged fabric is never this much further off than a recipe that keeps its color.
pub const most_hue_price = 3.0

// A flagged fabric's recipe is clearly beaten by one that's this much closer, and as true in hue.
pub const clear_gain = 1.5
