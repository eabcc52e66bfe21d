// Who is calling, and which rows they may reach. A statement takes each table from a function in
// this module, so a handler can't write to one without the role that it asks for.

import error
import keys
import sql { Row }
import server/auth
import server/db { Tx }
import server/http { Staff }
import server/row_ids
import server/tables
import server/verbs
import ./role { Role }

// ## Signing in

// The first migration adds this account.
const first_admin_id: Str = "1"

data TokenOwner is Row { id: Int, role: Role }

// The first admin's token is a setting. Every other is stored, as its hash.
pub fn sign_in(request: http.SignInRequest, admin_token: keys.Key) -> auth.SignIn<Text> {
  proof = auth.verify_key("ADMIN_TOKEN", request.bearer(), admin_token) catch e {
    return auth.key_unavailable(e)
  }

  if proof is not none {
    return auth.by_proof_lookup(proof, _ => :found(copy first_admin_id, Int(Role.admin)))
  }

  auth.by_hash(request.bearer(), hash => {
    owner = Accounts.whole().find_by_token<TokenOwner>("token_hash", hash) else return :unknown
    :found("{owner.id}", Int(owner.role))
  })
}

// ## Callers
// A handler's first parameter is one of these. Each lets in the higher roles too.

pub type SignedIn = http.SignedIn<Text>
pub type Observer = verbs.HasRole<Text, 1>
pub type Reviewer = verbs.HasRole<Text, 2>
pub type Admin = Staff<Text>

expect Int(Role.observer) == 1 and Int(Role.reviewer) == 2

pub fn account_id(caller: SignedIn) -> Int {
  caller.id.to_int() else panic("sign_in gives a row's id")
}

pub fn role_of(caller: SignedIn) -> Role {
  claim Int(result) == caller.role

  Role.all.get(caller.role) else panic("sign_in gives a Role's number")
}

// ## Accounts

pub type Accounts {}

Accounts is tables.OfMember {
  name = "account"
  member_column = "id"
  fixed = ["role"]
}

pub fn accounts(admin: Admin) -> sql.Writable<Accounts, sql.Everyone> {
  Accounts.whole().for_staff(admin)
}

// ## Reading the survey
// All accounts share one survey, so these don't depend on the caller.

pub type Sites {}
Sites is tables.Shared { name = "site" }

pub Sites is row_ids.Table {
  Key = Int
  fn column() -> row_ids.Column { Sites.whole().ids_in("id") }
}

pub type Visits {}

Visits is tables.Shared {
  name = "visit"
  fixed = ["site_id", "day"]
}

pub type Nests {}

Nests is tables.Shared {
  name = "nest"
  fixed = ["site_id"]
}

pub type Sightings {}

Sightings is tables.Shared {
  name = "sighting"
  fixed = [
    "site_id", "day", "number", "latitude", "longitude", "height_m", "decay", "was_rebuilt",
    "observer_id",
  ]
}

pub type Repairs {}
Repairs is tables.Shared { name = "repair" }

pub fn sites() -> sql.Rows<Sites> { Sites.rows().read_only() }

pub fn visits(site_id: Int) -> sql.Rows<Visits> {
  Visits.rows().where("site_id = {site_id}").read_only()
}

pub fn sightings(site_id: Int) -> sql.Rows<Sightings> {
  Sightings.rows().where("site_id = {site_id}").read_only()
}

pub fn repairs(_: Reviewer, site_id: Int) -> sql.Rows<Repairs> {
  Repairs.rows().where("site_id = {site_id}").read_only()
}

// ## Changing the survey

pub fn sites_to_add(_: Reviewer) -> sql.Writable<Sites, sql.Everyone> { Sites.rows() }

// The only way to write to a site's rows. Its writers take turns, so what one has read since it
// took the lock is still true when it commits.
pub check LockedSite { pub readonly id: Int }

data SiteKey is Row { id: Int }

// Fails with 404 if there's no such site.
pub fn lock_site(edit tx: Tx, caller: SignedIn, id: Int) -> LockedSite {
  claim if succeeds { caller.role > Int(Role.guest) and result.id == id }

  if caller.role < Int(Role.observer) { fail error.forbidden() }
  _ = error.found(tx.find_for_update<SiteKey>(Sites.rows(), id))
  LockedSite { id }
}

pub fn LockedSite.visits(self) -> sql.Writable<Visits, sql.Everyone> {
  Visits.rows().restrict_to("site_id = {@id}")
}

pub fn LockedSite.nests(self) -> sql.Writable<Nests, sql.Everyone> {
  Nests.rows().restrict_to("site_id = {@id}")
}

pub fn LockedSite.sightings(self) -> sql.Writable<Sightings, sql.Everyone> {
  Sightings.rows().restrict_to("site_id = {@id}")
}

pub fn LockedSite.repairs(self) -> sql.Writable<Repairs, sql.Everyone> {
  Repairs.rows().restrict_to("site_id = {@id}")
}
