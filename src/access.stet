// Who is calling, and which rows they may reach. A statement takes each table from one of these
// functions, so a handler can't forget the rule.

import json { Json }
import keys
import sql { Row }
import server/auth
import server/http { MaybeStaff, Staff }
import server/tables

// ## Callers

// In order of rank, since the library knows a role by its number. A courier is a van or a scooter.
pub type Role = van | scooter | dispatcher
pub Role is Json
pub Role is Row

pub type Dispatcher = Staff<Text>

// A dispatcher or a courier.
pub type User = MaybeStaff<Text>

// The caller of either kind of handler, for a table that both reach.
pub type Caller = dispatcher(Dispatcher) | user(User)

fn account_id(user: User) -> Int { user.caller.id.to_int() else panic("sign_in gives a number") }

// The first migration adds this account, which is a dispatcher.
pub const admin_id = 1

data TokenOwner is Row { id: Int, role: Role }

// The admin's token is a setting. Every other is stored, as its hash.
pub fn sign_in(request: http.SignInRequest, admin_token: keys.Key) -> auth.SignIn<Text> {
  proof = auth.verify_key("ADMIN_TOKEN", request.bearer(), admin_token) catch e {
    return auth.key_unavailable(e)
  }

  if proof is not none {
    return auth.by_proof_lookup(proof, _ => :found("{admin_id}", Int(Role.dispatcher)))
  }

  auth.by_hash(request.bearer(), hash => {
    owner = Accounts.whole().find_by_token<TokenOwner>("token_hash", hash) else return :unknown
    :found("{owner.id}", Int(owner.role))
  })
}

// ## Tables

pub type Accounts {}

Accounts is tables.OfMember {
  name = "account"
  member_column = "id"
}

pub fn accounts(dispatcher: Dispatcher) -> sql.Writable<Accounts, sql.Everyone> {
  Accounts.whole().for_staff(dispatcher)
}

// Dispatchers see every account, and a courier only their own.
pub fn visible_accounts(user: User) -> sql.Rows<Accounts> {
  if user.staff is some(dispatcher) { return accounts(dispatcher).read_only() }
  Accounts.readable(user.caller.owner())
}

pub type Plans {}
Plans is tables.Shared { name = "plan" }

pub fn plans(_: Dispatcher) -> sql.Writable<Plans, sql.Everyone> { Plans.rows() }

pub type Runs {}
Runs is tables.Shared { name = "run" }

pub fn runs(_: Dispatcher) -> sql.Writable<Runs, sql.Everyone> { Runs.rows() }

// Dispatchers see every run, and a courier only their own.
pub fn visible_runs(user: User) -> sql.Rows<Runs> {
  if user.staff is not none { return Runs.rows().read_only() }
  Runs.rows().where("courier_id = {account_id(user)}").read_only()
}

pub type Reports {}
Reports is tables.Shared { name = "report" }

// A dispatcher's rows have no condition, since testing one would read every run that's ever saved.
pub fn reports(caller: Caller) -> sql.Writable<Reports, sql.Everyone> {
  match caller {
    :dispatcher(_) => Reports.rows()
    :user(user) if user.staff is not none => Reports.rows()
    :user(courier) =>
      Reports.rows().restrict_to("run_id in (select run.id from {visible_runs(courier)})")
  }
}

pub type Handoffs {}
Handoffs is tables.Shared { name = "handoff" }

pub fn handoffs(_: Dispatcher) -> sql.Writable<Handoffs, sql.Everyone> { Handoffs.rows() }

// A dispatcher reaches every handoff, and a scooter those that feed their own runs.
pub fn pickups(user: User) -> sql.Writable<Handoffs, sql.Everyone> {
  if user.staff is not none { return Handoffs.rows() }
  Handoffs.rows().restrict_to("scooter_run_id in (select run.id from {visible_runs(user)})")
}

pub type GoneRuns {}
GoneRuns is tables.Shared { name = "gone_run" }

// A dispatcher may say which of anyone's runs have gone, and a courier only of their own.
pub fn gone_runs(caller: Caller) -> sql.Writable<GoneRuns, sql.Everyone> {
  match caller {
    :dispatcher(_) => GoneRuns.rows()
    :user(user) if user.staff is not none => GoneRuns.rows()
    :user(courier) => GoneRuns.rows().restrict_to("courier_id = {account_id(courier)}")
  }
}

pub type Orders {}
Orders is tables.Shared { name = "grocery_order" }

pub fn orders(_: Dispatcher) -> sql.Writable<Orders, sql.Everyone> { Orders.rows() }

pub type Bags {}
Bags is tables.Shared { name = "bag" }

pub fn bags(_: Dispatcher) -> sql.Writable<Bags, sql.Everyone> { Bags.rows() }

// ## For forecasts
// A scooter's forecast depends on vans' rows too. package.stet lets only plan_rows.stet call these.

pub fn all_plans() -> sql.Rows<Plans> { Plans.rows().read_only() }

pub fn all_runs() -> sql.Rows<Runs> { Runs.rows().read_only() }

pub fn all_reports() -> sql.Rows<Reports> { Reports.rows().read_only() }

pub fn all_gone_runs() -> sql.Rows<GoneRuns> { GoneRuns.rows().read_only() }

pub fn all_handoffs() -> sql.Rows<Handoffs> { Handoffs.rows().read_only() }

pub fn all_orders() -> sql.Rows<Orders> { Orders.rows().read_only() }

pub fn all_bags() -> sql.Rows<Bags> { Bags.rows().read_only() }
