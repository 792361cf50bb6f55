// Starting and stopping the server. The tests of what it does in between are in scenes/.
import json
import server/scenarios { Checkpoint, checkpoint, send_sigterm, start }
import ./scenes/workshop { log_in, receive, send }

with scenarios

pub fn token(name: Str) -> Text { "the-secret-token-of-{name}" }

// Runs the real main on a simulated network, disk and clock. Only this file can name `main`.
pub fn with_server(scenario: fn(), autostart: Bool = true) {
  scenarios.run(
    main,
    autostart,
    settings: [
      "--listen",
      "127.0.0.1:8090",
      "--tolerance",
      "0.050",
      "CLERKS=ann:{token("ann")},bob:{token("bob")}",
      "SCALES=left:{token("left")},right:{token("right")}",
      "SUPERVISORS=sue:{token("sue")},sam:{token("sam")}",
    ],
    scenario,
  )
}

// ## Stopping

test "a shutdown doesn't wait for an idle client" {
  with_server(() => {
    log_in("clerk", "ann")
    since = checkpoint()
    send_sigterm()
    expect since.exit_codes() == [0]
    expect checkpoint().at - since.at < 1000
    expect receive("ann") == "BYE shutdown"
  })
}

// ## Starting

const token_rule = "16 to 256 bytes, with no white space and no colon"

// Checks that this setting makes the server exit with code 2 before it listens.
fn expect_start_refused(setting: Str) -> Checkpoint {
  since = checkpoint()
  start([setting])
  expect since.exit_codes() == [2]
  expect since.output() == ""
  since
}

// Also checks that it names the variable and the rule.
fn expect_tokens_refused(variable: Str, listed: Str) -> Checkpoint {
  since = expect_start_refused("{variable}={listed}")
  expect since.log_lines().any(line => line.contains("{variable}: ") and line.contains(token_rule))
  since
}

test "with DATA_THERE, the server doesn't start without its data folder" {
  with_server(autostart: false, () => { _ = expect_start_refused("DATA_THERE=1") })
}

test "the server doesn't start with a token that's used twice, or a name that isn't one word" {
  setting = each(
    "CLERKS=ann:{token("ann")},bob:{token("ann")}",
    "SUPERVISORS=sue:{token("ann")}",
    "SUPERVISORS=sue:{token("left")}",
    "SCALES=left:{token("ann")}",
    "CLERKS=ann lee:{token("ann")}",
  )
  with_server(autostart: false, () => {
    since = checkpoint()
    start([setting])
    expect since.exit_codes() == [2]
  })
}

test "the server doesn't start with a token under 16 bytes, and says which variable has it" {
  (variable, role) = each(("CLERKS", "clerk"), ("SCALES", "scale"), ("SUPERVISORS", "supervisor"))
  listed = each(
    "kim:TOKEN",
    "al:{token("al")},kim:TOKEN,zoe:{token("zoe")}",
    ` { "TOKEN": "kim", "a-token-of-more-than-16-bytes": "zoe" }`,
  )
  short = each("fifteen-bytes-1", "éééééééx")
  expect short.size == 15
  with_server(autostart: false, () => {
    since = expect_tokens_refused(variable, listed.replace("TOKEN", short))
    expect since.places_reached(short) == []

    start(["{variable}={listed.replace("TOKEN", "{short}6")}"])
    expect send("kim", "LOGIN {role} {short}6") == "OK kim"
  })
}

test "the server doesn't start with pairs that have run together, or a token of several words" {
  (a, b) = ("A".repeat(32), "B".repeat(32))
  listed = each(
    "ann:{a};bob:{b}",
    "ann:{a} bob:{b}",
    "ann:{a}\nbob:{b}",
    "ann:correct horse battery staple",
  )
  with_server(autostart: false, () => {
    since = expect_tokens_refused("CLERKS", listed)
    for part in ["AAAA", "BBBB", "horse"] { expect since.places_reached(part) == [] }
  })
}

test "the server doesn't start with a space after a comma, or a comma at the end of a list" {
  (a, b) = ("A".repeat(32), "B".repeat(32))
  listed = each("ann:{a}, bob:{b}", "ann:{a},bob:{b},")
  with_server(autostart: false, () => { _ = expect_start_refused("CLERKS={listed}") })
}

test "a token may have 256 bytes, and no more" {
  with_server(autostart: false, () => {
    for size in [257, 20_000] {
      since = expect_tokens_refused("SUPERVISORS", "sue:{"S".repeat(size)}")
      expect since.places_reached("SSSS") == []
    }

    start(["SUPERVISORS=sue:{"S".repeat(256)}"])
    expect send("sue", "LOGIN supervisor {"S".repeat(256)}") == "OK sue"
  })
}

table Mark       | text: Str | is_allowed: Bool {
  letter         | "x"       | true
  accent         | "é"       | true
  punctuation    | `;=\'/`   | true
  space          | " "       | false
  tab            | "\t"      | false
  line_break     | "\r"      | false
  no_break_space | "\u{a0}"  | false
  colon          | ":"       | false
}

table TokenSize | bytes: Int {
  too_short     | 15
  shortest      | 16
  usual         | 32
  longest       | 256
  too_long      | 257
  over_a_line   | 600
}

// A token of this size, which is letters apart from one mark. `place` says how far along that is.
data DrawnToken { size: TokenSize, mark: Mark, place: u8 }

fn DrawnToken.text(self, letter: Str) -> Text {
  letters = @size.bytes - @mark.text.size
  before = letters * Int(@place) / 255
  letter.repeat(before) + @mark.text + letter.repeat(letters - before)
}

test "the server starts exactly when every token follows the rule, and each can then sign in" (
  role: identity.Role,
  is_json: Bool,
  is_first: Bool,
  drawn: DrawnToken,
) {
  variable = "{role.name.upper_ascii()}S"
  var tokens: List<(Text, Text)> = [(token("al"), "al"), (drawn.text("K"), "kim")]
  if is_first { tokens.reverse() }
  listed = if is_json {
    json.encode(Map.of_pairs(tokens))
  } else {
    tokens.map(((text, name)) => "{name}:{text}").join(",")
  }

  with_server(autostart: false, () => {
    if drawn.mark.is_allowed and 16 <= drawn.size.bytes <= 256 {
      start(["{variable}={listed}"])
      for (text, name) in tokens { expect send(name, "LOGIN {role.name} {text}") == "OK {name}" }
    } else {
      since = expect_tokens_refused(variable, listed)
      for part in ["KKKK", token("")] { expect since.places_reached(part) == [] }
    }
  })
}

test "JSON's escapes don't make a short token long enough" {
  with_server(autostart: false, () => {
    since = checkpoint()
    start([`SUPERVISORS={"\u0031\u0032\u0033\u0034":"sue"}`])
    expect since.exit_codes() == [2]
  })
}
