// Who is calling, and which rows they may reach. Anyone may read the registry, but a statement can
// only write to it through a function here, which takes the caller who's allowed to.

import error
import json { Json }
import keys
import sql { Row }
import server/auth
import server/db { Tx }
import server/http { SignedIn }
import server/row
import server/row_ids { Id }
import server/tables
import server/verbs

// ## Callers
// In order of rank, since the library knows a role by its number.
pub type Role = breeder | laboratory | staff
pub Role is Json
pub Role is Row

// The first migration adds this account, which is staff.
pub const admin_id = 1

// Whoever sent a token. The admin's is a setting, and every other is stored, as its hash.
pub type Bearer { pub readonly account_id: Int, token_hash: [u8; 32]? }

data TokenOwner is Row { id: Int, role: Role }

pub fn sign_in(request: http.SignInRequest, admin_token: keys.Key) -> auth.SignIn<Bearer> {
  proof = auth.verify_key("ADMIN_TOKEN", request.bearer(), admin_token) catch e {
    return auth.key_unavailable(e)
  }

  if proof is not none {
    return auth.by_proof_lookup_with_id(
      proof,
      _ => :found(Bearer { account_id: admin_id, token_hash: none }, Int(Role.staff)),
      bearer => "{bearer.account_id}",
    )
  }

  auth.by_hash_with_id(
    request.bearer(),
    hash => {
      owner = Accounts.whole().find_by_token<TokenOwner>("token_hash", hash) else return :unknown
      :found(Bearer { account_id: owner.id, token_hash: hash }, Int(owner.role))
    },
    bearer => "{bearer.account_id}",
  )
}

// A token can be replaced between `sign_in` and a write, so each caller below looks at it again in
// the write's transaction. The lock keeps it from being replaced until that has ended.
fn hold_token(edit tx: Tx, caller: SignedIn<Bearer>) {
  hash = caller.id.token_hash else return
  held = tx.one<Int>("""
    select id from {Accounts.writable(caller.owner())} where token_hash = {hash} for share
    """)
  if held is none { fail error.new(401, "That token has been replaced.") }
}

pub check Breeder { pub readonly id: Int }

pub Breeder is verbs.Caller<Bearer> {
  checks = ["breeder"]
  fn admit(take by: SignedIn<Bearer>, _: (), edit tx: Tx) -> Breeder {
    if by.role != Int(Role.breeder) { fail error.forbidden("Only a breeder can do that.") }
    hold_token(edit tx, by)
    Breeder { id: by.id.account_id }
  }
}

pub check Laboratory { pub readonly id: Int }

pub Laboratory is verbs.Caller<Bearer> {
  checks = ["laboratory"]
  fn admit(take by: SignedIn<Bearer>, _: (), edit tx: Tx) -> Laboratory {
    if by.role != Int(Role.laboratory) { fail error.forbidden("Only a laboratory can do that.") }
    hold_token(edit tx, by)
    Laboratory { id: by.id.account_id }
  }
}

pub check Staff { verified: http.Staff<Bearer> }

pub Staff is verbs.Caller<Bearer> {
  checks = ["staff"]
  fn admit(take by: http.Staff<Bearer>, _: (), edit tx: Tx) -> Staff {
    hold_token(edit tx, http.caller_of_staff(by))
    Staff { verified: by }
  }
}

pub check AnyAccount { id: Int, is_staff: Bool }

pub AnyAccount is verbs.Caller<Bearer> {
  checks = []
  fn admit(take by: SignedIn<Bearer>, _: (), edit tx: Tx) -> AnyAccount {
    hold_token(edit tx, by)
    AnyAccount { id: by.id.account_id, is_staff: by.role == Int(Role.staff) }
  }
}

// ## Tables
pub type Accounts {}

Accounts is tables.OfMember {
  name = "account"
  member_column = "id"
}

pub fn accounts_for_staff(staff: Staff) -> sql.Writable<Accounts, sql.Everyone> {
  Accounts.whole().for_staff(staff.verified)
}

// Whoever makes a record is named in the reasoning that cites it. Staff make none.
pub data Author is Row { id: Int, name: Text }

pub fn authors() -> sql.Rows<Author> { Accounts.whole().any_owner_read<Author>("role <> 'staff'") }

pub type Traits {}

// A trait is visible if every dog with two copies shows it, whatever its age and its other genes.
pub data Trait is Json, Row { id: Id<Traits>, name: Text, is_visible: Bool }

Traits is tables.Unowned {
  name = "trait"
  Public = Trait
}

pub Traits is row_ids.Table {
  Key = Int
  fn column() -> row_ids.Column { Traits.whole().ids_in("id") }
}

pub fn traits_for_staff(staff: Staff) -> sql.Writable<Traits, sql.Everyone> {
  Traits.whole().for_staff(staff.verified)
}

pub fn traits() -> sql.Rows<Trait> { Traits.readable() }

pub type Colors {}

// A dog of this color has two copies of each trait in `shows`, and fewer of each in `lacks`. A
// trait that the color hides is in neither, as brown is for a yellow Labrador.
pub data Color is Json, Row { id: Id<Colors>, name: Text, shows: List<Int>, lacks: List<Int> }

Colors is tables.Unowned {
  name = "color"
  Public = Color
}

pub Colors is row_ids.Table {
  Key = Int
  fn column() -> row_ids.Column { Colors.whole().ids_in("id") }
}

pub fn colors_for_staff(staff: Staff) -> sql.Writable<Colors, sql.Everyone> {
  Colors.whole().for_staff(staff.verified)
}

pub fn colors() -> sql.Rows<Color> { Colors.readable() }

pub type Dogs {}

pub type Sex = male | female
pub Sex is Json
pub Sex is Row

pub data Dog is Json, Row { id: Id<Dogs>, name: Text, sex: Sex, breeder_id: Int }

Dogs is tables.Shared {
  name = "dog"
  fixed = ["breeder_id", "sex"]
}

pub Dogs is row_ids.Table {
  Key = Int
  fn column() -> row_ids.Column { Dogs.whole().ids_in("id") }
}

pub fn dogs() -> sql.Rows<Dogs> { Dogs.rows().read_only() }

pub fn add_dog(edit tx: Tx, breeder: Breeder, name: Str, sex: Sex) -> Dog {
  row.required(tx.execute_one<Dog>("""
    insert into {Dogs.rows()} (breeder_id, name, sex) values ({breeder.id}, {name}, {sex})
    returning *
    """))
}

pub type Records {}

// A record is never changed or deleted. It can only be withdrawn.
Records is tables.Shared {
  name = "record"
  fixed = [
    "dog_id", "author_id", "kind", "parent_id", "trait_id", "result", "shows", "color_id",
    "recorded_at",
  ]
}

pub fn records() -> sql.Rows<Records> { Records.rows().read_only() }

pub fn standing_records() -> sql.Rows<Records> { records().where("withdrawn_at is null") }

// What a breeder may record about a dog, which has to be their own.
pub fn records_for_breeder(
  edit tx: Tx,
  breeder: Breeder,
  dog_id: Int,
) -> sql.Writable<Records, sql.Everyone> {
  dog = error.found(tx.find<Dog>(dogs(), dog_id))
  if dog.breeder_id != breeder.id { fail error.forbidden("That's another breeder's dog.") }
  Records.rows().restrict_to("author_id = {breeder.id} and dog_id = {dog_id} and kind <> 'test'")
}

// A laboratory may test anyone's dog.
pub fn records_for_laboratory(laboratory: Laboratory) -> sql.Writable<Records, sql.Everyone> {
  Records.rows().restrict_to("author_id = {laboratory.id} and kind = 'test'")
}

// Owning the dog isn't enough, or a breeder could withdraw a result that they didn't like.
pub fn withdrawal(caller: AnyAccount, id: Int, author_id: Int) -> sql.Statement {
  if not caller.is_staff and author_id != caller.id {
    fail error.forbidden("Only its author can withdraw a record.")
  }

  """
    update {Records.rows()} set withdrawn_at = now()
    where id = {id} and author_id = {author_id} and withdrawn_at is null
    """
}
