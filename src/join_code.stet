// Lets whoever runs the server keep strangers from making accounts.
import settings
import sha256
import server/account
import server/http { Request }

// Only a digest of the code is kept, so nothing can show it. It's none if anyone may join.
pub type JoinCode { digest: [u8; 32]? }

pub fn from_env() -> JoinCode {
  JoinCode { digest: settings.secret("JOIN_CODE").map(code => sha256.sha256(code.expose())) }
}

// Whether this request may make an account. A `code` that can't be read as text is a wrong one.
pub fn admits(request: Request) -> Bool {
  claim if result {
    any settings.Given<JoinCode>.get() returned needed {
      needed.digest is none or any account.text_if_sent(_, _) returned sent {
        sent is some(code) and needed.digest == sha256.sha256(code)
      }
    }
  }

  needed = settings.Given<JoinCode>.get().digest else return true
  sent = account.text_if_sent(request, "code") catch _ { none }
  sent is some(code) and sha256.constant_time_eq(sha256.sha256(code), needed)
}
