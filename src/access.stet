// Who may do what.
import server/http
import server/verbs

// A higher role may do all that a lower one may. Everyone else, such as a neighbor, has role 0.
pub const foreman_role = 1
pub const manager_role = 2

pub type Manager = http.Staff<Text>
pub type Foreman = verbs.HasRole<Text, foreman_role>
