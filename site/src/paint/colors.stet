// The canvases' colors. Where style.css has a color of the same name it's the same, except that
// its --faint is lighter. It has the moons' colors too, as .moon-0 to .moon-3.
pub const night = "#090d1a"
pub const gap = "#02030a"
pub const ink = "#f1ead9"
pub const faint = "#8d97b3"
pub const rule = "#2b3452"
pub const beam = "#7fe3ff"
pub const gold = "#e9c98b"
pub const good = "#7be3a4"
pub const bad = "#ff8585"

pub const moons: List<Text> = ["#c9a2ff", "#ffab5e", "#6fb7ff", "#ff9ad5"]
