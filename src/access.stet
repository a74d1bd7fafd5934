// Who may do what.

// Everyone who joins is a listener, with role 0. A higher role includes the lower ones.
pub const curator_role = 1
pub const admin_role = 2
