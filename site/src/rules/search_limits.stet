// How much searching the page does.

// Hints, tastings and the special search this far between frames. It takes about 8 ms on a laptop.
pub const positions_per_frame = 2500

// The chef gives up on a hint or a tasting after this many.
pub const max_positions = 400_000
