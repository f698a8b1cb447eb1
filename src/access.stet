// Who may do what. Everyone at the garage can read the board, so only changes depend on a role.
import error
import server/http
import server/members { Member }
import server/saved_state { Tx }

// A rank is a role of server/members, where a higher one includes the lower ones.
pub table Role | rank: Int {
  driver       | 0
  dispatcher   | 1
  manager      | 2
}

pub fn Role.of_rank(rank: Int) -> Role {
  Role.all.first_where(role => role.rank == rank) else panic("accounts only get these ranks")
}

// A dispatcher, or the manager.
pub type Dispatcher = http.Staff<Text>

pub fn may_dispatch(rank: Int) -> Bool { rank >= Role.dispatcher.rank }

// Whoever adds an account chooses its password, so one of their own role would let them carry on
// after being disabled.
pub fn may_give_role(rank: Int, given: Int) -> Bool { given < rank }

// The driver that a change is made for. A dispatcher who also drives needs a second account.
pub fn driver(tx: Tx) -> Member {
  claim if succeeds { result.id == tx.user_id }

  if tx.role != Role.driver.rank { fail error.forbidden("Only a driver can do that.") }
  tx.members.get(tx.user_id) else panic("a caller is a member")
}
