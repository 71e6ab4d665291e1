// Who is calling, and what they may change. Everyone works for one station, so no row has an owner.
// A statement takes each table from a function here, and writing takes a caller who may.

import error
import json { Json }
import keys
import sql { Everyone, Row, Rows, Writable }
import server/auth
import server/http { SignedIn, Staff }
import server/tables
import server/verbs

// The library knows a role by its position, and takes the last one for staff.
pub type Role = reporter | feeder | producer | admin
pub Role is Json
pub Role is Row

// The first migration adds this account.
const admin_id: Str = "1"

data TokenOwner is Row { id: Int, role: Role }

// The admin's token is a setting. Every other is stored, as its hash.
pub fn sign_in(request: http.SignInRequest, admin_token: keys.Key) -> auth.SignIn<Text> {
  proof = auth.verify_key("ADMIN_TOKEN", request.bearer(), admin_token) catch e {
    return auth.key_unavailable(e)
  }

  if proof is not none {
    return auth.by_proof_lookup(proof, _ => :found(copy admin_id, Int(Role.admin)))
  }

  auth.by_hash(request.bearer(), hash => {
    owner = Accounts.whole().find_by_token<TokenOwner>("token_hash", hash) else return :unknown
    :found("{owner.id}", Int(owner.role))
  })
}

// ## Callers
// An account's role never changes, so the one that `sign_in` read still holds in the transaction.

fn require_role(caller: SignedIn<Text>, allowed: [Role]) {
  if not allowed.any(role => Int(role) == caller.role) { fail error.forbidden() }
}

fn refused_roles(allowed: [Role]) -> List<Str> {
  Role.all.filter(role => not allowed.has(role)).map(role => role.name)
}

const producers: List<Role> = [:producer, :admin]

pub check Producer {}

pub Producer is verbs.Caller<Text> {
  checks = refused_roles(producers)

  fn admit(take by: SignedIn<Text>, _given: (), edit _tx: verbs.NoDatabase) -> Producer {
    claim succeeds == (by.role == Int(Role.producer) or by.role == Int(Role.admin))

    require_role(by, producers)
    Producer {}
  }
}

const feeders: List<Role> = [:feeder, :admin]

pub check Feeder {}

pub Feeder is verbs.Caller<Text> {
  checks = refused_roles(feeders)

  fn admit(take by: SignedIn<Text>, _given: (), edit _tx: verbs.NoDatabase) -> Feeder {
    claim succeeds == (by.role == Int(Role.feeder) or by.role == Int(Role.admin))

    require_role(by, feeders)
    Feeder {}
  }
}

// ## Tables

pub type Accounts {}

Accounts is tables.OfMember {
  name = "account"
  member_column = "id"
}

pub fn accounts_for_admin(admin: Staff<Text>) -> Writable<Accounts, Everyone> {
  Accounts.whole().for_staff(admin)
}

pub type Segments {}
Segments is tables.Shared { name = "segment" }

pub fn segments() -> Rows<Segments> { Segments.rows().read_only() }
pub fn edit_segments(_: Producer) -> Writable<Segments, Everyone> { Segments.rows() }

pub type Readings {}
Readings is tables.Shared { name = "reading" }

pub fn readings() -> Rows<Readings> { Readings.rows().read_only() }
pub fn edit_readings(_: Feeder) -> Writable<Readings, Everyone> { Readings.rows() }

pub type Commutes {}
Commutes is tables.Shared { name = "commute" }

pub fn commutes() -> Rows<Commutes> { Commutes.rows().read_only() }
pub fn edit_commutes(_: Producer) -> Writable<Commutes, Everyone> { Commutes.rows() }

pub type CommuteSegments {}
CommuteSegments is tables.Shared { name = "commute_segment" }

pub fn commute_segments() -> Rows<CommuteSegments> { CommuteSegments.rows().read_only() }

pub fn edit_commute_segments(_: Producer) -> Writable<CommuteSegments, Everyone> {
  CommuteSegments.rows()
}

pub type Holidays {}
Holidays is tables.Shared { name = "holiday" }

pub fn holidays() -> Rows<Holidays> { Holidays.rows().read_only() }
pub fn edit_holidays(_: Producer) -> Writable<Holidays, Everyone> { Holidays.rows() }

pub type Incidents {}
Incidents is tables.Shared { name = "incident" }

pub fn incidents() -> Rows<Incidents> { Incidents.rows().read_only() }
pub fn edit_incidents(_: Producer) -> Writable<Incidents, Everyone> { Incidents.rows() }
