// Why a line was refused. The client gets "ERR" and the case's name.
pub type Refusal =
  | unknown_command    // The connection is then closed.
  | malformed          // An argument is missing, extra, misspelled or out of range.
  | login_required     // The first line has to be LOGIN.
  | bad_token          // Nobody in that role has that token.
  | try_later          // Too many wrong tokens have come from this public address.
  | already_connected  // Another connection has signed in as this scale.
  | forbidden          // The command isn't for this kind of client.
  | unknown_job        // No gold has been issued under that id.
  | unknown_goldsmith  // No gold has been issued to anyone with that name.
  | already_issued     // A job with that id exists.
  | already_returned   // The job's return has been recorded.
  | slip_used          // The job has already recorded a slip with that name.
  | job_full           // The job has as many slips as it can take.
  | not_held           // The job isn't waiting for a sign-off.
  | job_busy           // Another terminal has a session open for this job.
  | session_open       // This terminal already has a session.
  | no_session         // This terminal has no session.
  | scale_offline      // No scale with that name is connected.
  | scale_busy         // The scale is serving another session.
  | already_paired     // The session already has a scale.
  | not_paired         // The session has no scale, or the scale has no session.
  | scale_behind       // The server hasn't got through the lines that the scale has sent it.
  | stale_tare         // That isn't the number of the current tare.
  | not_tared          // The scale hasn't confirmed the current tare.
  | out_of_order       // The reading's number isn't higher than the last one's.
  | no_reading         // No reading has been accepted since the tare, or the last was withdrawn.
  | settling           // The latest reading is settling, and there's no stable one to fall back on.
  | weight_differs     // The scale's stable reading isn't the weight that the clerk gave.
  | empty_tray         // An issue or a slip has to weigh something.
  | more_than_out      // The part is heavier than all that the job still has out.
  | not_saved          // The disk or the memory failed, and nothing has changed.
  | maybe_saved        // The disk failed partway, so the change may or may not have been saved.
