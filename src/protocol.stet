// Parses the lines that clients send. README.md describes them.
import ./identity { Role }
import ./refusal { Refusal }
import ./state { Purpose }
import ./values { JobId, Name, ScaleName, TareNumber }

pub type Request =
  | login(role: Role, token: Text)
  | ping
  | query(Query)
  | clerk(ClerkCommand)
  | scale(ScaleMessage)

// Clerks and supervisors may ask these.
pub type Query = job(JobId) | scales

pub type ClerkCommand = open(JobId, Purpose) | pair(ScaleName) | tare | cancel

pub type ScaleMessage = tared(TareNumber)

pub fn parse(line: [u8]) -> Request {
  text = line.utf8() else fail Refusal.unknown_command
  match text.words().list() {
    ["LOGIN", role, token] => :login(Role.from_name(role) else fail Refusal.malformed, token)
    ["PING"] => :ping
    ["JOB", id] => :query(:job(parse_job_id(id)))
    ["SCALES"] => :query(:scales)
    ["OPEN", id, "issue", goldsmith] =>
      :clerk(:open(parse_job_id(id), :issue(parse_name(goldsmith))))
    ["OPEN", id, "return"] => :clerk(:open(parse_job_id(id), :take_back))
    ["PAIR", scale] => :clerk(:pair(ScaleName(parse_name(scale))))
    ["TARE"] => :clerk(:tare)
    ["CANCEL"] => :clerk(:cancel)
    ["TARED", tare] => :scale(:tared(TareNumber(parse_number(tare))))
    [word, ..] if is_command(word) => fail Refusal.malformed
    else => fail Refusal.unknown_command
  }
}

fn is_command(word: Str) -> Bool {
  word is "LOGIN" | "PING" | "JOB" | "SCALES" | "OPEN" | "PAIR" | "TARE" | "CANCEL" | "TARED"
}

fn parse_job_id(word: Str) -> JobId { JobId.of(word) else fail Refusal.malformed }

fn parse_name(word: Str) -> Name { Name.of(word) else fail Refusal.malformed }

fn parse_number(word: Str) -> Int { word.parse_digits(10) else fail Refusal.malformed }
