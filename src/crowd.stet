// What it means for a group of reports to be too small to publish.

// The fewest reports that a published count may stand for.
pub type MinCrowd = Int where it >= 2

// An empty group exposes nobody, so it isn't small.
pub fn is_small(count: Int, min_crowd: MinCrowd) -> Bool { 0 < count < min_crowd }

// What the claims ask of a published count. It doesn't call `is_small`, which they judge.
pub spec fn is_safe(count: Int, min_crowd: Int) -> Bool { count == 0 or count >= min_crowd }
