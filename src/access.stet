// Who may do what.

// Everyone who joins is a listener. A higher role includes the lower ones.
pub const listener_role = 0
pub const curator_role = 1
pub const admin_role = 2
