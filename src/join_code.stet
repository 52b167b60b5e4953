// The code that keeps strangers from signing up.
import error
import settings
import sha256
import server/http { Request }

// Only the code's hash is kept, so nothing can show the code. With none, anyone may join.
pub type JoinCode { hash: [u8; 32]? }

pub fn from_settings() -> JoinCode {
  // The functions of `settings` take an empty value for an unset one, which would let everyone in.
  code = Env.get("JOIN_CODE") else return JoinCode { hash: none }
  if not is_well_formed(code) {
    fail settings.invalid("JOIN_CODE", "must be 16 to 100 ASCII letters, digits or hyphens")
  }

  JoinCode { hash: sha256.sha256(code) }
}

fn is_well_formed(code: [u8]) -> Bool {
  16 <= code.size <= 100 and code.all(byte => byte is 'a'..='z' | 'A'..='Z' | '0'..='9' | '-')
}

// Fails with 403 unless the request has the code, or there is none.
pub fn JoinCode.check(self, request: Request) {
  expected = @hash else return

  // A header that's sent twice is refused like any other that isn't just the code.
  sent = request.header_bytes("join-code") catch error.Error { status: 400, .. } { none }
  if not (sent is some(code) and sha256.constant_time_eq(sha256.sha256(code), expected)) {
    fail error.forbidden("the Join-Code header is missing or wrong", code: "bad_code")
  }
}
