// Parses the lines that clients send. README.md describes them.
import ./identity { Role }
import ./refusal { Refusal }
import ./values { JobId }

pub type Request = login(role: Role, token: Text) | ping | query(Query)

// Clerks and supervisors may ask these.
pub type Query = job(JobId)

pub fn parse(line: [u8]) -> Request {
  text = line.utf8() else fail Refusal.unknown_command
  match text.words().list() {
    ["LOGIN", role, token] => :login(Role.from_name(role) else fail Refusal.malformed, token)
    ["PING"] => :ping
    ["JOB", id] => :query(:job(parse_job_id(id)))
    [word, ..] if is_command(word) => fail Refusal.malformed
    else => fail Refusal.unknown_command
  }
}

fn is_command(word: Str) -> Bool { word is "LOGIN" | "PING" | "JOB" }

fn parse_job_id(word: Str) -> JobId { JobId.of(word) else fail Refusal.malformed }
