// Who a client is. Each clerk, scale and supervisor proves that with a token of their own.
import json
import net
import settings
import server/auth_throttle
import server/config
import ./refusal { Refusal }
import ./values { Name, ScaleName }

// A shorter token could be guessed, and the longest fits in a LOGIN line.
const min_token_size = 16
const max_token_size = 256

pub type Role = clerk | scale | supervisor

// Only `sign_in` creates these, so a function that takes one can't be reached without the token.
pub check Clerk { pub name: Name }
pub check Scale { pub name: ScaleName }
pub check Supervisor { pub name: Name }

pub type Client = clerk(Clerk) | scale(Scale) | supervisor(Supervisor)

pub type Roster { clerks: config.Tokens, scales: config.Tokens, supervisors: config.Tokens }

pub fn Roster.from_env() -> Roster {
  clerks = read_tokens("CLERKS")
  scales = read_tokens("SCALES")
  supervisors = read_tokens("SUPERVISORS")

  // With a shared token, a clerk could sign off a loss, or make up a scale's readings.
  if supervisors.overlaps(clerks) or supervisors.overlaps(scales) {
    fail config.invalid("SUPERVISORS", "has a token that's also a clerk's or a scale's")
  }

  if scales.overlaps(clerks) {
    fail config.invalid("SCALES", "has a token that's also a clerk's")
  }

  Roster { clerks, scales, supervisors }
}

fn read_tokens(setting: Literal) -> config.Tokens {
  // The library keeps only the tokens' hashes, so they're checked in the variable's text. That
  // comes first, since the library's own refusal would give a looser rule.
  if settings.secret(setting) is some(listed) and not lists_only_tokens(listed.expose()) {
    rule: LogLine = "{min_token_size} to {max_token_size} bytes, with no white space and no colon"
    fail config.invalid(setting, "has to be comma-separated name:token pairs, each token of {rule}")
  }

  tokens = config.tokens_from_env(setting)
  if tokens.names().any(name => Name.of(name) is none) {
    fail config.invalid(setting, "has a name that isn't 1 to 64 letters, digits or any of -_./")
  }

  tokens
}

// `config.tokens_from_env` takes either a JSON object from tokens to names, or `name:token` pairs.
fn lists_only_tokens(listed: Str) -> Bool {
  if listed.trim_start().starts_with("\{") {
    json.try_decode<Map<Text, Text>>(listed) is some(names)
      and names.all((token, _) => is_token(token))
  } else {
    listed.split(',').all(pair => pair.cut(':').1 is some(token) and is_token(token))
  }
}

// A token has to be one word of a LOGIN line. One with a colon may be two pairs that ran together.
fn is_token(text: Str) -> Bool {
  min_token_size <= text.size <= max_token_size
    and not text.chars.any(c => c.is_space() or c == ':')
}

pub fn Roster.sign_in(self, socket: net.Conn, role: Role, token: Str) -> Client {
  // A client gets only the role that it asked for, under the name that its token has in that role.
  claim if succeeds {
    match result {
      :clerk(who) => role is :clerk and was_verified(token, @clerks, who.name)
      :scale(who) => role is :scale and was_verified(token, @scales, Str(who.name))
      :supervisor(who) => role is :supervisor and was_verified(token, @supervisors, who.name)
    }
  }

  match role {
    :clerk => :clerk(Clerk { name: owner_of(socket, token, @clerks) })
    :scale => :scale(Scale { name: ScaleName(owner_of(socket, token, @scales)) })
    :supervisor => :supervisor(Supervisor { name: owner_of(socket, token, @supervisors) })
  }
}

spec fn was_verified(token: Str, tokens: config.Tokens, name: Str) -> Bool {
  any auth_throttle.verify_token_text(_, given, known) returned :valid(owner) {
    given == token and identical(known, tokens) and owner == name
  }
}

fn owner_of(socket: net.Conn, token: Str, tokens: config.Tokens) -> Name {
  match auth_throttle.verify_token_text(socket, token, tokens) {
    :valid(name) => Name.of(name) else panic("the names were checked at startup")
    :invalid => fail Refusal.bad_token
    :try_later => fail Refusal.try_later
  }
}
