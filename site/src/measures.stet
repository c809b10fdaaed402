// The size of a porter's figure, in the picture's units. It's drawn from these, and staging.stet
// makes room by them, so neither a drawing nor a style sheet should keep a copy.

// How far apart porters stand when they're side by side.
pub const aside_step = 44.0

// The lantern's glow is the widest part of a figure, so any load has to fit within it.
pub const glow_radius = 40.0

// A speech bubble is the highest part. Its tail points at one of these heights above the feet.
pub const low_load_top = 66.0
pub const tall_load_top = 80.0
pub const bubble_tail = 4.0
pub const bubble_height = 14.0
const headroom = 2.0

// On a phone, map.css enlarges the figures and the signs by this much. They're never any larger.
pub const phone_scale = 1.6

// So this is the most room that a figure takes: to the next one, to either side, and upward.
pub const figure_spacing = (aside_step * phone_scale).ceil()
pub const figure_reach = glow_radius * phone_scale
pub const figure_height = (tall_load_top + bubble_tail + bubble_height + headroom) * phone_scale
