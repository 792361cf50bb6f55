// Parses the lines that clients send. README.md describes them.
import ./identity { Role }
import ./job { SlipKind, Status }
import ./pairing { Reading }
import ./refusal { Refusal }
import ./state { Purpose }
import ./values { Grams, JobId, Name, ScaleGrams, ScaleName, TareNumber, Weight }

pub type Request =
  | login(role: Role, token: Text)
  | ping
  | query(Query)
  | clerk(ClerkCommand)
  | scale(ScaleMessage)
  | sign_off(JobId)

// Clerks and supervisors may ask these.
pub type Query =
  | job(JobId)
  | jobs(status: Status, after: JobId?)
  | ledger(JobId)
  | balance(goldsmith: Name)
  | scales

pub type ClerkCommand = open(JobId, Purpose) | pair(ScaleName) | tare | record(Weight) | cancel

pub type ScaleMessage = tared(TareNumber) | reading(Reading)

pub fn ScaleMessage.tare(self) -> TareNumber {
  match self {
    :tared(number) => number
    :reading(reading) => reading.tare
  }
}

pub fn parse(line: [u8]) -> Request {
  text = line.utf8() else fail Refusal.unknown_command
  match text.words().list() {
    ["LOGIN", role, token] => :login(Role.from_name(role) else fail Refusal.malformed, token)
    ["PING"] => :ping
    ["JOB", id] => :query(:job(parse_job_id(id)))
    ["JOBS", status] => :query(:jobs(parse_status(status), none))
    ["JOBS", status, after] => :query(:jobs(parse_status(status), parse_job_id(after)))
    ["LEDGER", id] => :query(:ledger(parse_job_id(id)))
    ["BALANCE", goldsmith] => :query(:balance(parse_name(goldsmith)))
    ["SCALES"] => :query(:scales)
    ["OPEN", id, "issue", goldsmith] =>
      :clerk(:open(parse_job_id(id), :issue(parse_name(goldsmith))))
    ["OPEN", id, kind, slip] =>
      :clerk(:open(parse_job_id(id), :slip(parse_slip_kind(kind), parse_name(slip))))
    ["OPEN", id, "return"] => :clerk(:open(parse_job_id(id), :final_return))
    ["PAIR", scale] => :clerk(:pair(ScaleName(parse_name(scale))))
    ["TARE"] => :clerk(:tare)
    ["RECORD", grams] => :clerk(:record(Weight.of(parse_grams(grams)) else fail Refusal.malformed))
    ["CANCEL"] => :clerk(:cancel)
    ["SIGNOFF", id] => :sign_off(parse_job_id(id))
    ["TARED", tare] => :scale(:tared(TareNumber(parse_number(tare))))
    ["READING", tare, number, grams, motion] => :scale(:reading(Reading {
      tare: TareNumber(parse_number(tare)),
      number: parse_number(number),
      grams: ScaleGrams.of(parse_grams(grams)) else fail Refusal.malformed,
      is_stable: parse_is_stable(motion),
    }))
    [word, ..] if is_command(word) => fail Refusal.malformed
    else => fail Refusal.unknown_command
  }
}

fn is_command(word: Str) -> Bool {
  word is "LOGIN" | "PING" | "JOB" | "JOBS" | "LEDGER" | "BALANCE" | "SCALES" | "OPEN" | "PAIR"
    | "TARE" | "RECORD" | "CANCEL" | "SIGNOFF" | "TARED" | "READING"
}

fn parse_job_id(word: Str) -> JobId { JobId.of(word) else fail Refusal.malformed }

fn parse_name(word: Str) -> Name { Name.of(word) else fail Refusal.malformed }

fn parse_status(word: Str) -> Status { Status.from_name(word) else fail Refusal.malformed }

fn parse_slip_kind(word: Str) -> SlipKind { SlipKind.from_name(word) else fail Refusal.malformed }

fn parse_number(word: Str) -> Int { word.parse_digits(10) else fail Refusal.malformed }

// A weight that's finer than a milligram is refused, and never rounded.
fn parse_grams(word: Str) -> Grams { Grams.read(word) else fail Refusal.malformed }

fn parse_is_stable(word: Str) -> Bool {
  match word {
    "stable" => true
    "settling" => false
    else => fail Refusal.malformed
  }
}
