// style.css has the same colors, for the parts of the page that aren't painted.
pub const night = "#090d1a"
pub const gap = "#02030a"
pub const ink = "#f1ead9"
pub const faint = "#8d97b3"
pub const rule = "#2b3452"
pub const beam = "#7fe3ff"
