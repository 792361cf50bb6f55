// Proofs about whole sessions, where bench.stet's claims are each about one step.
//
// Nothing calls these functions. Each takes a few steps in a row, and its claim is proved for every
// bench and every argument that meet its `require` lines. One that returns a Bool returns whether
// the rule held, so `claim succeeds and result` says that it always does.
// `stet check --unused` lists them, but README.md's account of what's proved relies on them.
part of bench

// ## Getting a weight

// A clerk with a free scale can always get a stable weight, whatever the other sessions are doing.
fn stable_weight_counts(
  edit bench: Bench,
  job: JobId,
  scale: ScaleName,
  tare: TareNumber,
  number: Int,
  grams: Weight,
  clerk: Name,
  at: Moment,
) -> Bool {
  require not bench.sessions.has(job) and bench.scales.get(scale) == some(:free)
  claim succeeds and result

  bench.open_session(job)
  _ = bench.pair(job, scale)
  _ = bench.request_tare(job, tare)
  bench.confirm_tare(scale, tare)
  bench.accept_reading(scale, Reading { tare, number, grams, is_stable: true })
  pairing = bench.pairing_of(job) else return false
  pairing.weigh(grams, clerk, at).grams == grams
}

// A stable reading can be taken after any number of flickers around it.
fn stable_weight_survives_flickers(
  edit bench: Bench,
  job: JobId,
  scale: ScaleName,
  stable: Reading,
  flickers: [Reading],
  grams: Weight,
  clerk: Name,
  at: Moment,
) -> Bool {
  require bench.pairing_of(job)?.scale == some(scale)
  require bench.pairing_of(job)?.latest == some(:standing(stable))
  require stable.is_stable and stable.grams == grams
  require flickers.all(it => not it.is_stable and (it.grams - grams).abs() <= 0.002)
  claim succeeds and result

  for flicker in flickers {
    invariant bench.pairing_of(job) is some(now)
      and now.scale == scale
      and now.steady == some(stable)

    // The rule doesn't apply once a reading is refused, since the server may then withdraw.
    bench.accept_reading(scale, flicker) catch _ { return true }
  }

  pairing = bench.pairing_of(job) else return false
  pairing.weigh(grams, clerk, at).reading == stable.number
}

// ## New tares and new connections

// After a new tare, the session has no reading to record, even if one from another tare or another
// scale arrives before the confirmation or after it.
fn delayed_reading_is_lost(
  edit bench: Bench,
  job: JobId,
  scale: ScaleName,
  tare: TareNumber,
  sender: ScaleName,
  delayed: Reading,
) -> Bool {
  require bench.pairing_of(job)?.scale == some(scale)
  require sender != scale or delayed.tare != tare
  claim succeeds and result

  _ = bench.request_tare(job, tare)
  bench.accept_reading(sender, delayed) catch _ {}
  bench.confirm_tare(scale, tare)
  bench.accept_reading(sender, delayed) catch _ {}
  bench.pairing_of(job) is some(pairing) and pairing.latest is :nothing
}

// A scale that comes back can't give its session a weight without a new tare, whatever it sends.
fn reconnected_scale_needs_tare(
  edit bench: Bench,
  job: JobId,
  scale: ScaleName,
  tare: TareNumber,
  reading: Reading,
) -> Bool {
  require bench.pairing_of(job)?.scale == some(scale)
  claim succeeds and result

  bench.disconnect_scale(scale)
  bench.connect_scale(scale)
  _ = bench.pair(job, scale)
  bench.confirm_tare(scale, tare) catch _ {}
  bench.accept_reading(scale, reading) catch _ {}
  bench.pairing_of(job) is some(pairing) and pairing.latest is :nothing
}

// ## Withdrawals
//
// The first of these covers the time until the scale sends a newer reading, and the second the time
// after that.

// RECORD gets `no_reading`, even if the scale confirms its tare again and repeats the withdrawn
// reading or an earlier one, or another scale sends any reading at all.
fn withdrawal_leaves_no_reading(
  edit bench: Bench,
  job: JobId,
  scale: ScaleName,
  doubted: Reading,
  sender: ScaleName,
  next: Reading,
  grams: Weight,
  clerk: Name,
  at: Moment,
) -> Bool {
  require bench.pairing_of(job)?.scale == some(scale)
  require bench.pairing_of(job)?.latest == some(:standing(doubted))
  require sender != scale or next.number <= doubted.number
  claim succeeds and result

  bench.withdraw_reading(scale)
  bench.confirm_tare(scale, doubted.tare)
  bench.accept_reading(sender, next) catch _ {}
  pairing = bench.pairing_of(job) else return false
  _ = pairing.weigh(grams, clerk, at) catch reason { return reason is :no_reading }
  false
}

// Any weight that's taken is from a newer reading. So no run of flickers brings back the withdrawn
// one, or a stable one from before it.
fn weight_after_withdrawal_is_newer(
  edit bench: Bench,
  job: JobId,
  scale: ScaleName,
  doubted: Reading,
  later: [Reading],
  grams: Weight,
  clerk: Name,
  at: Moment,
) -> Bool {
  require bench.pairing_of(job)?.scale == some(scale)
  require bench.pairing_of(job)?.latest == some(:standing(doubted))
  claim succeeds and result

  bench.withdraw_reading(scale)
  for reading in later {
    invariant bench.pairing_of(job) is some(now)
      and now.scale == scale
      and not now.latest.is_before(doubted.number)
      and if now.steady is some(stable) { stable.number > doubted.number }

    bench.accept_reading(scale, reading) catch _ {}
  }

  pairing = bench.pairing_of(job) else return false
  weighing = pairing.weigh(grams, clerk, at) catch _ { return true }
  weighing.reading > doubted.number
}

// ## The harm that must never happen

// Whatever readings follow a tare, accepted or not, a weight that's taken is one that the scale
// sent as stable, with that number. Every reading since was delayed from an earlier tare, or else
// shows that the tray hasn't moved more than 0.002 g.
fn weight_is_of_a_still_tray(
  edit bench: Bench,
  job: JobId,
  tare: TareNumber,
  sent: [Reading],
  grams: Weight,
  clerk: Name,
  at: Moment,
) -> Weighing {
  claim if succeeds {
    any from in 0..sent.size {
      sent[from] == Reading { tare, number: result.reading, grams: result.grams, is_stable: true }
        and every later in from..sent.size {
          1 <= Int(sent[later].tare) < Int(tare)
            or (sent[later].tare == tare and is_near(sent[later].grams, result.grams))
        }
    }
  }

  scale = bench.request_tare(job, tare).scale
  bench.confirm_tare(scale, tare)
  spec var from = 0
  for i, reading in sent {
    invariant bench.pairing_of(job) is some(now)
      and now.scale == scale
      and now.tare == :confirmed(tare)
    invariant if bench.pairing_of(job)?.steady is some(stable) {
      0 <= from < i and sent[from] == stable and every later in from..i {
        1 <= Int(sent[later].tare) < Int(tare)
          or (sent[later].tare == tare and is_near(sent[later].grams, stable.grams))
      }
    }

    // This is what `scale.run_line` does with a reading.
    bench.accept_reading(scale, reading) catch _ {
      if not is_earlier_tare(reading.tare, tare) { bench.withdraw_reading(scale) }
      continue
    }

    spec from = if reading.is_stable { i } else { from }
  }

  pairing = bench.pairing_of(job) else fail Refusal.not_paired
  pairing.weigh(grams, clerk, at)
}
