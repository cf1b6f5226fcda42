// Who may see and do what. An export that takes `Staff` is for the head alone. Every other one gets
// its rows from these functions, and doesn't test the user itself.
import calls
import server/backend { User }
import ./roles { Role }

// A teacher or the head. Only this module can make one, so a query can't skip the check.
pub check Faculty { id: Text, is_head: Bool }

pub fn faculty(user: User) -> Faculty {
  claim succeeds == (user.role >= Role.teacher.rank())

  if user.role < Role.teacher.rank() {
    fail calls.forbidden("Only teachers and the academic head can see that.")
  }

  Faculty { id: user.id, is_head: user.role >= Role.head.rank() }
}

// Whether the page should offer what's only for the head.
pub fn Faculty.may_manage(self) -> Bool { @is_head }
