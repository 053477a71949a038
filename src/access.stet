// Who is calling, and which rows they may reach.
import json { Json }

// In order of rank, since the library knows a role by its number.
pub type Role = mixer | reviewer | administrator
pub Role is Json

pub fn role_of(rank: Int) -> Role {
  Role.all.get(rank) else panic("only a Role's rank is stored")
}
