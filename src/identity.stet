// Who a client is. Each clerk, scale and supervisor proves that with a token of their own.
import json
import net
import settings
import server/auth_throttle
import server/config
import ./refusal { Refusal }
import ./values { Name, ScaleName }

// A shorter token could be guessed.
const min_token_size = 16

pub type Role = clerk | scale | supervisor

// Only `sign_in` creates these, so a function that takes one can't be reached without the token.
pub check Clerk { pub name: Name }
pub check Scale { pub name: ScaleName }
pub check Supervisor { pub name: Name }

pub type Client = clerk(Clerk) | scale(Scale) | supervisor(Supervisor)

pub type Roster { clerks: config.Tokens, scales: config.Tokens, supervisors: config.Tokens }

pub fn Roster.from_env() -> Roster {
  clerks = read_tokens("CLERKS")
  scales = read_tokens("SCALES")
  supervisors = read_tokens("SUPERVISORS")

  // With a shared token, a clerk could sign off a loss, or make up a scale's readings.
  if supervisors.overlaps(clerks) or supervisors.overlaps(scales) {
    fail config.invalid("SUPERVISORS", "has a token that's also a clerk's or a scale's")
  }

  if scales.overlaps(clerks) {
    fail config.invalid("SCALES", "has a token that's also a clerk's")
  }

  Roster { clerks, scales, supervisors }
}

fn read_tokens(setting: Literal) -> config.Tokens {
  tokens = config.tokens_from_env(setting)
  if tokens.names().any(name => Name.of(name) is none) {
    fail config.invalid(setting, "has a name that isn't 1 to 64 letters, digits or any of -_./")
  }

  // The library keeps only the tokens' hashes, so their sizes have to come from the variable.
  listed = settings.secret(setting) else panic("the tokens were just read from this variable")
  if not has_only_long_tokens(listed.expose()) {
    fail config.invalid(setting, "has a token that's under {min_token_size} bytes")
  }

  tokens
}

// Takes a value that `config.tokens_from_env` has accepted, which is either a JSON object from
// tokens to names, or else `name:token` pairs.
fn has_only_long_tokens(listed: Str) -> Bool {
  if listed.trim_start().starts_with("\{") {
    json.try_decode<Map<Text, Text>>(listed) is some(names)
      and names.all((token, _) => token.size >= min_token_size)
  } else {
    listed.split(',').all(pair => pair.cut(':').1 is some(token) and token.size >= min_token_size)
  }
}

pub fn Roster.sign_in(self, socket: net.Conn, role: Role, token: Str) -> Client {
  // A client gets only the role that it asked for, under the name that its token has in that role.
  claim if succeeds {
    match result {
      :clerk(who) => role is :clerk and was_verified(token, @clerks, who.name)
      :scale(who) => role is :scale and was_verified(token, @scales, Str(who.name))
      :supervisor(who) => role is :supervisor and was_verified(token, @supervisors, who.name)
    }
  }

  match role {
    :clerk => :clerk(Clerk { name: owner_of(socket, token, @clerks) })
    :scale => :scale(Scale { name: ScaleName(owner_of(socket, token, @scales)) })
    :supervisor => :supervisor(Supervisor { name: owner_of(socket, token, @supervisors) })
  }
}

spec fn was_verified(token: Str, tokens: config.Tokens, name: Str) -> Bool {
  any auth_throttle.verify_token_text(_, given, known) returned :valid(owner) {
    given == token and identical(known, tokens) and owner == name
  }
}

fn owner_of(socket: net.Conn, token: Str, tokens: config.Tokens) -> Name {
  match auth_throttle.verify_token_text(socket, token, tokens) {
    :valid(name) => Name.of(name) else panic("the names were checked at startup")
    :invalid => fail Refusal.bad_token
    :try_later => fail Refusal.try_later
  }
}
