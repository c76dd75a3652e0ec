// The email addresses of those who've made entries in threads and histories. People choose their
// names, and may share one, so engineers are also shown the address that each signs in with.
import server/backend { User }
import server/members { Members }
import ../share/roles
import ./state { database }

// Those that one reader may see. Only this module can make one, or look inside it.
pub type Addresses { accounts: Frozen<Members>? }

pub fn Addresses.new(reader: User) -> Addresses {
  claim (result.accounts is not none) == roles.with_rank(reader.role).is_engineer()

  if not roles.with_rank(reader.role).is_engineer() { return Addresses { accounts: none } }
  Addresses { accounts: database.members() }
}

pub fn Addresses.get(self, user_id: Str) -> Text? { @accounts?.get(user_id)?.name }
