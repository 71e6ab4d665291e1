// Who is calling, and what they may change. Everyone works for one station, so no row has an owner.
// A statement takes each table from a function here, and writing takes a caller who may.

import error
import json { Json }
import keys
import sql { Everyone, Row, Rows, Writable }
import server/auth
import server/db { Tx }
import server/http { SignedIn, Staff }
import server/tables
import server/verbs

// The library knows a role by its position, and takes the last one for staff.
pub type Role = reporter | feeder | producer | admin
pub Role is Json
pub Role is Row

// The first migration adds this account, whose only token is the ADMIN_TOKEN setting.
pub const admin_id = 1

// Whoever sent a token. The one in the ADMIN_TOKEN setting isn't stored, so it has no hash.
pub type Bearer { account_id: Int, token_hash: [u8; 32]? }
  // Only that one signs in as the first account, so changing the setting shuts out whoever had it.
  claim (@account_id == admin_id) == (@token_hash is none)

fn Bearer.account(self) -> Text { "{@account_id}" }

data TokenOwner is Row { id: Int, role: Role }

// The admin's token is a setting. Every other is stored, as its hash.
pub fn sign_in(request: http.SignInRequest, admin_token: keys.Key) -> auth.SignIn<Bearer> {
  proof = auth.verify_key("ADMIN_TOKEN", request.bearer(), admin_token) catch e {
    return auth.key_unavailable(e)
  }

  if proof is not none {
    admin = Bearer { account_id: admin_id, token_hash: none }
    return auth.by_proof_lookup_with_id(proof, _ => :found(admin, Int(Role.admin)), Bearer.account)
  }

  auth.by_hash_with_id(request.bearer(), find_bearer, Bearer.account)
}

fn find_bearer(take hash: [u8; 32]) -> auth.LookupResult<Bearer> {
  claim if succeeds and result is :found(bearer, _) { bearer.token_hash == old hash }

  owner = Accounts.whole().find_by_token<TokenOwner>("token_hash", hash) else return :unknown

  // The database may still hold one that an earlier version issued.
  if owner.id == admin_id { return :unknown }
  :found(Bearer { account_id: owner.id, token_hash: hash }, Int(owner.role))
}

// ## Callers
// An account's role never changes, so the one that `sign_in` read still holds in the transaction.
// But its token may have been replaced since, while the request's body was arriving.

fn require_live_token(edit tx: Tx, bearer: Bearer) {
  hash = bearer.token_hash else return
  if tx.one<Int>("select id from {Accounts.rows()} where token_hash = {hash}") is none {
    fail error.new(401, "that token has ended", code: "token_ended")
  }
}

fn require_role(caller: SignedIn<Bearer>, allowed: [Role]) {
  if not allowed.any(role => Int(role) == caller.role) { fail error.forbidden() }
}

fn refused_roles(allowed: [Role]) -> List<Str> {
  Role.all.filter(role => not allowed.has(role)).map(role => role.name)
}

const producers: List<Role> = [:producer, :admin]

pub check Producer {}

pub Producer is verbs.Caller<Bearer> {
  checks = refused_roles(producers)

  fn admit(take by: SignedIn<Bearer>, _given: (), edit tx: Tx) -> Producer {
    spec has_role = (old by).role == Int(Role.producer) or (old by).role == Int(Role.admin)
    claim has_role == (require_live_token(bearer: by.id) called)
    claim succeeds == (has_role and require_live_token(bearer: by.id) returned _)

    require_role(by, producers)
    require_live_token(edit tx, by.id)
    Producer {}
  }
}

const feeders: List<Role> = [:feeder, :admin]

pub check Feeder {}

pub Feeder is verbs.Caller<Bearer> {
  checks = refused_roles(feeders)

  fn admit(take by: SignedIn<Bearer>, _given: (), edit tx: Tx) -> Feeder {
    spec has_role = (old by).role == Int(Role.feeder) or (old by).role == Int(Role.admin)
    claim has_role == (require_live_token(bearer: by.id) called)
    claim succeeds == (has_role and require_live_token(bearer: by.id) returned _)

    require_role(by, feeders)
    require_live_token(edit tx, by.id)
    Feeder {}
  }
}

pub check Admin {}

pub Admin is verbs.Caller<Bearer> {
  checks = refused_roles([:admin])

  fn admit(take by: Staff<Bearer>, _given: (), edit tx: Tx) -> Admin {
    claim succeeds == (require_live_token(bearer: by.id) returned _)

    require_live_token(edit tx, by.id)
    Admin {}
  }
}

// ## Tables

pub type Accounts {}
Accounts is tables.Shared { name = "account" }

pub fn accounts_for_admin(_: Admin) -> Writable<Accounts, Everyone> { Accounts.rows() }

pub type Segments {}
Segments is tables.Shared { name = "segment" }

pub fn segments() -> Rows<Segments> { Segments.rows().read_only() }
pub fn edit_segments(_: Producer) -> Writable<Segments, Everyone> { Segments.rows() }

pub type Readings {}
Readings is tables.Shared { name = "reading" }

pub fn readings() -> Rows<Readings> { Readings.rows().read_only() }
pub fn edit_readings(_: Feeder) -> Writable<Readings, Everyone> { Readings.rows() }

pub type Commutes {}
Commutes is tables.Shared { name = "commute" }

pub fn commutes() -> Rows<Commutes> { Commutes.rows().read_only() }
pub fn edit_commutes(_: Producer) -> Writable<Commutes, Everyone> { Commutes.rows() }

pub type CommuteSegments {}
CommuteSegments is tables.Shared { name = "commute_segment" }

pub fn commute_segments() -> Rows<CommuteSegments> { CommuteSegments.rows().read_only() }

pub fn edit_commute_segments(_: Producer) -> Writable<CommuteSegments, Everyone> {
  CommuteSegments.rows()
}

pub type Holidays {}
Holidays is tables.Shared { name = "holiday" }

pub fn holidays() -> Rows<Holidays> { Holidays.rows().read_only() }
pub fn edit_holidays(_: Producer) -> Writable<Holidays, Everyone> { Holidays.rows() }

pub type Incidents {}
Incidents is tables.Shared { name = "incident" }

pub fn incidents() -> Rows<Incidents> { Incidents.rows().read_only() }
pub fn edit_incidents(_: Producer) -> Writable<Incidents, Everyone> { Incidents.rows() }
