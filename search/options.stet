pub type Tolerance = Int where it >= 0
pub type GroupSize = Int where it >= 1
pub type MatchSize = Int where it >= 2
pub type Steps = Int where it >= 0

pub data Options {
  // How far apart a match's two totals may be, in the amounts' own unit. A reading also scores this
  // once for each of its matches.
  tolerance: Tolerance = 0,
  // The most records that a match may have from the left list, from the right, and from both.
  max_left: GroupSize = 5,
  max_right: GroupSize = 5,
  max_records: MatchSize = 7,
  // The work that each search may do. Records that can't affect each other are searched apart, so
  // a hard case never uses up another's steps.
  max_steps: Steps = 500_000_000,
}
