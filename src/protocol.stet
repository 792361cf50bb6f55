// Parses the lines that clients send. README.md describes them.
import ./refusal { Refusal }
import ./values { JobId }

pub type Request = job(JobId)

pub fn parse(line: [u8]) -> Request {
  text = line.utf8() else fail Refusal.unknown_command
  match text.words().list() {
    ["JOB", id] => :job(parse_job_id(id))
    ["JOB", ..] => fail Refusal.malformed
    else => fail Refusal.unknown_command
  }
}

fn parse_job_id(word: Str) -> JobId { JobId.of(word) else fail Refusal.malformed }
