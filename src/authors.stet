// Who made an entry in a thread or a history. People choose their names, and may share one, so
// engineers are also given the address that the author signs in with.
import server/backend { User }
import server/members { Members }
import ../share/roles
import ./account
import ./state { database, State }

pub data Author { name: Text, email: Text? }

// The email addresses that one reader may see. Only this module can make one, or look inside it.
pub type Addresses { accounts: Frozen<Members>? }

pub fn addresses_for(reader: User) -> Addresses {
  claim (result.accounts is not none) == roles.with_rank(reader.role).is_engineer()

  Addresses {
    accounts: if roles.with_rank(reader.role).is_engineer() {
      some(database.members())
    } else {
      none
    },
  }
}

pub fn with_id(db: State, addresses: Addresses, id: Str) -> Author {
  claim if addresses.accounts is none { result.email is none }

  Author { name: account.name_of(db, id), email: addresses.accounts?.get(id)?.name }
}
