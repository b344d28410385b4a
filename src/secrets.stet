// Encrypts secrets for the store, under the key in the setting SECRETS_KEY.
import error
import keys
import settings

// A secret as it's stored. It only opens under the profile and the name that it was sealed for.
pub type Sealed = distinct Text

pub fn check_key() {
  if not (Keys.get("SECRETS_KEY") is some(key) and keys.has_min_size(key, 32)) {
    fail settings.invalid("SECRETS_KEY", "must be at least 32 random bytes")
  }
}

fn secrets_key() -> keys.Key {
  Keys.get("SECRETS_KEY") else panic("main has checked the key")
}

fn context(profile: Str, name: Str) -> keys.Message { "credential {profile} {name}" }

pub fn seal(profile: Str, name: Str, secret: Str) -> Sealed {
  :ok(sealed) = Keys.seal(secrets_key(), context(profile, name), secret)
    else fail error.unavailable("couldn't encrypt a secret")

  Sealed(sealed)
}

// Returns none if it was sealed under another key.
pub fn open(profile: Str, name: Str, sealed: Sealed) -> Text? {
  opened = keys.unseal(secrets_key(), context(profile, name), Text(sealed)) catch _ {
    fail error.unavailable("couldn't decrypt a secret")
  }

  secret = try opened
  secret.into_text() else panic("only text is sealed")
}
