// Who sent a request. A sender's address can be forged, so only the token counts.
import server/auth
import server/config
import ./refusal { Refusal }

// Guesses from forged addresses can't be slowed down, so a shorter token never signs in.
const min_token_size = 16

pub type Role = reader | office
pub data Caller { name: Text, role: Role }

// The office may also do all that a reader may.
pub fn Caller.check_may_act_as(self, role: Role) {
  if role is :office and @role is not :office { fail Refusal.office_only }
}

pub type Staff { readers: config.Tokens, office: config.Tokens }

pub fn Staff.from_env() -> Staff {
  readers = config.tokens_from_env("READER_TOKENS")
  office = config.tokens_from_env("OFFICE_TOKENS")
  if readers.overlaps(office) {
    fail config.invalid("READER_TOKENS", "it has an office token")
  }

  Staff { readers, office }
}

pub fn Staff.identify(self, token: Str) -> Caller? {
  if token.size < min_token_size { return none }
  if auth.verify_token_text(token, @readers) is some(owner) {
    return Caller { name: owner.id, role: :reader }
  }

  owner = try auth.verify_token_text(token, @office)
  Caller { name: owner.id, role: :office }
}
