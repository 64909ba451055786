// Keeps a motor's drive steady while the group is in place.

pub type Hold {
  // The drive that it's held with. It's none if it isn't held, or has just moved.
  pub readonly drive: F64? = none,
}

pub fn Hold.new() -> Hold { Hold {} }

pub fn Hold.keep(edit self, drive: F64) { @drive = drive }

// Call this when the motor has moved, or the group is no longer in place.
pub fn Hold.release(edit self) { @drive = none }
