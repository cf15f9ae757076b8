// Who may do what.
import server/http

pub const manager_role = 2

pub type Manager = http.Staff<Text>
