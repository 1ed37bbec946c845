// The table `account`. It starts with account 1, which ADMIN_TOKEN signs in as.
import server/db

pub const create_account = db.step(
  "create_account",
  """
    create table account (
      id bigserial primary key,
      name text not null,
      role text not null,
      token_hash bytea unique);
    insert into account (name, role) values ('admin', 'admin')
    """,
)
