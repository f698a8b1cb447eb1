// Who may do what. Everyone at the garage can read everything, so only changes depend on a role.
import server/http

// These are the roles of server/members, where a higher one includes the lower ones.
pub const dispatcher_role = 1
pub const manager_role = 2

// A dispatcher, or the manager.
pub type Dispatcher = http.Staff<Text>
