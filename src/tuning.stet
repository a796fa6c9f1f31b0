// The numbers that steer the searches. They were chosen by comparing the recipes that they give
// with the best of all recipes, on the sample presses. A comment says where one is bounded by the
// owner's rules, whose own numbers are in rules.stet.
//
// All but a trade's numbers go into drafts, so changing one can change recipes that users have
// saved.

// ## The usual recipe

// How many times an error of hue counts, against one of lightness or chroma. At 5, a color that
// can't be printed typically stays within a degree of its hue. At 2, a neon green was 9 degrees
// off.
pub const hue_weight: F32 = 5.0

// A fabric with less chroma than this is nearly gray, and its hue is favored that much less.
pub const colorful: F32 = 10.0

// A recipe has lost its fabric's hue if it's more than this many degrees off. A closer one may then
// be this much further off.
pub const hue_slack = 5.0

// From this many degrees on, a hue is that of another color.
pub const wrong_hue = 45.0

// ## The local search

// A dark color can be reached with black or with the other three inks. Under a tight limit, the way
// from one to the other leads through worse colors, so the search has a start for each. The
// second is a blue, since that's the darkest that two inks print. From a gray, the first steps
// trade the three inks for black, and both starts end on the same side.
pub const black_start: [F32; 4] = [20.0, 20.0, 20.0, 70.0]
pub const color_start: [F32; 4] = [70.0, 70.0, 20.0, 5.0]

// A start is scaled down until it uses no more than this share of the ink limit.
pub const start_share: F32 = 0.8

// Later attempts are skipped once the squared miss is this small, as it can be from rounding alone.
pub const good_enough: F32 = 0.5

// The search stays strictly inside its walls, so it needs some room even under a limit of 0.
// Rounding goes by the true limit.
pub const limit_margin: F32 = 0.05

pub const steps = 10

// How hard the walls push at first, and the share of that which is left after each step.
pub const first_barrier: F32 = 3.0
pub const barrier_decay: F32 = 0.3

// A step covers at most this share of the way to a wall.
pub const boldness: F32 = 0.95

// A wall's force keeps at least this share from one step to the next.
pub const force_kept: F32 = 0.1

// Steps are shortened in proportion to the miss, since the model's slopes mislead over a long way.
pub const damping_per_miss: F32 = 0.0005
pub const least_damping: F32 = 0.00001

// Four inks can print most colors in many ways. This cost for each percent is too small to move the
// color visibly, and settles on the way that takes the least ink.
pub const ink_cost: F32 = 0.001

// The search takes the rate at which an ink's coverage rises from this many amounts on either side,
// and never takes it to be under the least rate.
pub const rate_reach = 3
pub const least_rate: F32 = 0.3

// ## The search of all recipes

// It gives up after this many steps, whichever stage it's for. On the sample presses a rescue
// typically takes 12, and has taken 600. On presses whose inks mix like no real ones, it has taken
// 4,000.
pub const all_recipes_steps = 20_000

// For a rescue or a refit, it settles for a recipe that's this much further off than the closest of
// its kind. That has to be under `rules.clear_gain`, or another recipe could clearly beat it. With
// `rules.good_hue_price`, it has to be within the 2 that the owner allows a rescue.
pub const rough_slack = 1.4

// A fabric isn't left flagged if a recipe is this far inside the allowed difference. It has to be
// under the owner's 0.75.
pub const reach_slack = 0.7

// ## A rescue

// A rescue adds less than this to the error. With `rules.good_hue_price`, that has to be within the
// owner's 5. Less the rough slack, it has to be over 3, so that no recipe that costs 3 is missed.
pub const rescue_price = 4.5

// ## A refit

// A refit takes this many steps, or stops once a squared miss is this small before rounding.
pub const refit_steps = 3
pub const refit_enough: F32 = 0.1

// Its walls' stiffness and its damping, for each unit of the miss.
pub const refit_stiffness: F32 = 100.0
pub const refit_damping: F32 = 0.001

// It takes this much pull to draw an amount away from a wall.
pub const least_pull: F32 = 0.01

// A recipe that's clearly closer and as true in hue isn't looked for if a refit is off by no more
// than this, or if its hue is within this many degrees.
pub const refit_near_error = 2.0
pub const refit_near_degrees = 2.0

// Nor is one if the refit that favors hue is no more than this behind the one that doesn't. It has
// to be under `rules.clear_gain`, less some rounding.
pub const refit_error_gap = 1.2

// Refits measure hue as a distance, and CIE94 as an angle. Past this error they can disagree on
// which recipe is closest.
pub const refit_far_error = 10.0

// ## A trade

// A fabric whose draft paid too much for its hue may still pay this much to come within one of
// these angles. With the trade's slack and `rules.good_hue_price`, that has to be under
// `rules.most_hue_price`.
pub const favored_price = 2.0
pub const favored_hues: [F64; 3] = [10.0, 5.0, 2.0]

// A hue that's only this many degrees worse counts as true. Tints of one ink can have the same hue
// but for rounding, and a much thinner wedge of hues would take long to search.
pub const hue_leeway = 0.1

// A trade settles for a recipe that's this much further off than the closest of its kind.
pub const trade_slack = 0.4

// Its search works in F32s, so it looks this far past the most error that it may take.
pub const trade_doubt = 0.02
