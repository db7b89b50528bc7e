// Finds the account that a request's token belongs to.
part of access

// In order of rank, since the library knows a role by its number. All but traders are staff.
pub type Role = trader | analyst | officer | admin
pub Role is Json
pub Role is Row

// The first migration adds this account.
pub const first_admin_id = 1

// Who sent a request, and with which of the stored tokens. The first admin has none.
pub type Login { pub readonly account_id: Text, token_hash: [u8; 32]? }

data TokenOwner is Row { id: Int, role: Role }

// The first admin's token is a setting. Every other is stored, as its hash.
pub fn sign_in(request: http.SignInRequest, admin_token: keys.Key) -> auth.SignIn<Login> {
  proof = auth.verify_key("ADMIN_TOKEN", request.bearer(), admin_token) catch e {
    return auth.key_unavailable(e)
  }

  if proof is not none {
    admin = Login { account_id: "{first_admin_id}", token_hash: none }
    return auth.by_proof_lookup_with_id<Login>(
      proof,
      _ => :found(copy admin, Int(Role.admin)),
      id_of,
    )
  }

  auth.by_hash_with_id(request.bearer(), find_login, id_of)
}

fn find_login(take hash: [u8; 32]) -> auth.LookupResult<Login> {
  owner = Accounts.whole().find_by_token<TokenOwner>("token_hash", hash) else return :unknown
  :found(Login { account_id: "{owner.id}", token_hash: hash }, Int(owner.role))
}

fn id_of(login: Login) -> Text { login.account_id }

// Refuses a caller whose token has been replaced since they were signed in.
fn confirm_token(by: SignedIn<Login>, edit tx: Tx) {
  hash = by.id.token_hash else return
  if tx.one<Int>("select id from {Accounts.readable(by.owner())} where token_hash = {hash}")
      is none {
    fail error.new(401, "That token has been replaced.")
  }
}
