// A heel in whole degrees, for tests to generate.
pub type WholeHeel = Int where -180 <= it <= 180
