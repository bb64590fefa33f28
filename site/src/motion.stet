// Whether the person has asked their device for less movement.
pub fn is_reduced() -> Bool { Window.matches_media("(prefers-reduced-motion: reduce)") }
