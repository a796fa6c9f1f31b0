// The numbers that steer the search. They were chosen by comparing its recipes with the best of all
// recipes, on the sample presses.

// How many times an error of hue counts, against one of lightness or chroma. At 5, a color that
// can't be printed typically stays within a degree of its hue. At 2, a neon green was 9 degrees
// off.
pub const hue_weight: F32 = 5.0

// A fabric with less chroma than this is nearly gray, and its hue is favored that much less.
pub const colorful: F32 = 10.0

// A recipe has lost its fabric's hue if it's more than this many degrees off. A closer one may then
// be this much further off.
pub const hue_slack = 5.0

// From this many degrees on, a hue is that of another color.
pub const wrong_hue = 45.0

// A dark color can be reached with black or with the other three inks. Under a tight limit, the way
// from one to the other leads through worse colors, so the search has a start for each. The
// second is a blue, since that's the darkest that two inks print. From a gray, the first steps
// trade the three inks for black, and both starts end on the same side.
pub const black_start: [F32; 4] = [20.0, 20.0, 20.0, 70.0]
pub const color_start: [F32; 4] = [70.0, 70.0, 20.0, 5.0]

// A start is scaled down until it uses no more than this share of the ink limit.
pub const start_share: F32 = 0.8

// Later attempts are skipped once the squared miss is this small, as it can be from rounding alone.
pub const good_enough: F32 = 0.5

// The search stays strictly inside its walls, so it needs some room even under a limit of 0.
// Rounding goes by the true limit.
pub const limit_margin: F32 = 0.05

pub const steps = 10

// How hard the walls push at first, and the share of that which is left after each step.
pub const first_barrier: F32 = 3.0
pub const barrier_decay: F32 = 0.3

// A step covers at most this share of the way to a wall.
pub const boldness: F32 = 0.95

// A wall's force keeps at least this share from one step to the next.
pub const force_kept: F32 = 0.1

// Steps are shortened in proportion to the miss, since the model's slopes mislead over a long way.
pub const damping_per_miss: F32 = 0.0005
pub const least_damping: F32 = 0.00001

// Four inks can print most colors in many ways. This cost for each percent is too small to move the
// color visibly, and settles on the way that takes the least ink.
pub const ink_cost: F32 = 0.001

// The search takes the rate at which an ink's coverage rises from this many amounts on either side,
// and never takes it to be under the least rate.
pub const rate_reach = 3
pub const least_rate: F32 = 0.3

// A flagged fabric is rescued from being washed out if it has this much chroma.
pub const rescue_chroma = 8.0

// A rescue adds less than this to the error. The owner's limit is 5, and less the slack it has to
// be over 3, so that no recipe that costs 3 is passed over.
pub const rescue_price = 4.5

// A rescue settles for a recipe that's this much further off than the closest one that keeps the
// color. At 1.5 or more, it could return one that another recipe clearly beats.
pub const rescue_slack = 1.4

// A fabric isn't left flagged if a recipe is this far inside the allowed difference.
pub const reach_slack = 0.7

// A rescue gives up after this many steps. On the sample presses it typically takes 12, and has
// taken 600. On presses whose inks mix like no real ones, it has taken 4,000.
pub const rescue_steps = 20_000

// A refit takes this many steps, or stops once a squared miss is this small before rounding.
pub const refit_steps = 3
pub const refit_enough: F32 = 0.1

// Its walls' stiffness and its damping, for each unit of the miss.
pub const refit_stiffness: F32 = 100.0
pub const refit_damping: F32 = 0.001

// It takes this much pull to draw an amount away from a wall.
pub const least_pull: F32 = 0.01

// A recipe that's clearly closer and as true in hue isn't looked for if a refit is off by no more
// than this, or if its hue is within this many degrees.
pub const near_error = 2.0
pub const true_hue = 2.0

// Nor is one if favoring hue cost no more than this. It has to be under 1.5, less some rounding.
pub const hue_price = 1.2

// The searches measure hue as a distance, and CIE94 as an angle. Past this error they can disagree
// on which recipe is closest.
pub const far_error = 10.0

// A flagged fabric with a rescue's chroma isn't left more than the poor hue's degrees out, if the
// good hue adds no more than its price. With a rescue's price, that has to be within the owner's 5,
// and with a rescue's slack, within the owner's 2.
pub const poor_hue = 10.0
pub const good_hue = 5.0
pub const good_hue_price = 0.5

// A flagged fabric is never this much further off than a recipe that keeps its color.
pub const most_hue_price = 3.0

// If its draft is, it may still pay this much to come within one of these angles of its hue. With
// the slack and the good hue's price, that has to be under the price above.
pub const favored_price = 2.0
pub const favored_hues: [F64; 3] = [10.0, 5.0, 2.0]

// A flagged fabric's recipe is clearly beaten by one that's this much closer, and as true in hue.
pub const clear_gain = 1.5

// A hue that's only this many degrees worse counts as true. Tints of one ink can have the same hue
// but for rounding, and a much thinner wedge of hues would take long to search.
pub const hue_leeway = 0.1

// A trade settles for a recipe that's this much further off than the closest of its kind.
pub const trade_slack = 0.4

// Its search works in F32s, so it looks this far past the most error that it may take.
pub const trade_doubt = 0.02
