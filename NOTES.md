# Notes

## Rules that must always hold
1. A scan never goes out before its parcel's earlier scans, other than withdrawn ones, have been
   acknowledged.
2. No scan is lost. One that the worker has taken in is kept until the service acknowledges it or
   the operator withdraws it, even if it's in flight at a stop.
   - A clean stop also keeps each scan whose whole line was fed in, with nothing between its parts.
     The exception is the lines that it leaves unread in a busy pipe.
   - A kill during a stop loses no more than a kill at any other time.
   - A run only exits with 0 or 3 if the next start would find every scan that it still held.
3. A scan has the same identifier every time that it's sent.
4. Only an answer that names a scan acknowledges or rejects it, and only repeated rejections park a
   parcel. An outage never does, however long it lasts and however many other calls succeed.
5. A parked parcel never holds up any other. Nothing of it goes out until the operator releases it,
   or withdraws its rejected scan by `drop` or `correct`.
6. With two or more senders, failing scans never take more than half of them, and each still gets
   its turn. A scan is *failing* if its last call in this run ended in an outage.
7. Only a parked parcel's rejected scan is ever withdrawn, and only as the operator asked. It never
   goes out while it's withdrawn. Each withdrawal is in `history` once, for good, before anything
   more of that parcel goes out.
8. A rename changes only the place and the identifier of a scan whose place is its OLD, and never
   that scan's position among its parcel's scans.

## Other rules that a user would notice
These are the ones that neither SPEC.md nor README.md gives.

### Input
- A parcel's scans go in the order that they came in, whatever their times.
- Two lines with the same parcel, event, place and instant are the same scan. Both are sent, with
  the same identifier.
- A scan's other fields aren't forwarded, and its time is sent in UTC.
- A skipped line parks nothing, so its parcel's later scans go out without it. Blank lines are
  ignored.
- A line that a stop cut in two is renamed as the run that finishes it says. A scan that's withdrawn
  as it was read isn't renamed, and one that's renamed into a withdrawn scan is logged with its new
  identifier.

### Retries
- Rejections of a scan add up across outages and restarts. A release or a correction starts the
  count again.
- Retry waits aren't saved, so each start tries every parcel that isn't parked at once.
- When a scan has its third or later outage in a row, and another was acknowledged since its
  previous outage, the log names it as failing. Its later outages don't make the log say that calls
  are failing. A rejection breaks the row. A scan that's released or fed in again isn't named again
  in that run.
- A sender whose calls keep failing rests for up to 250 ms between them. The rest after a failing
  scan's call only delays other failing scans.

### The operator's requests
- `--at` and `--reason` choose among the parcels that are parked at that moment, and they're printed
  in the order of `status`. If a reason is kept as JSON, `--reason` has to match its spacing too.
- `release`, `drop` and `correct` request nothing if a parcel that they name isn't parked, or if any
  parcel's corrected scan would stay the same. Otherwise they request them all, whether or not their
  output can be written, and exit with 0 if they did.
- A corrected scan has the identifier that it would have had as input. Its place is never renamed.
- A worker looks for requests every second, or after a minute if it had trouble with them.
- A request applies once, and only to the parking that it was made for, even across a kill.
- A request that the worker has taken up can't be replaced. A command waits until the worker has
  saved it, even while the disk is full, and then finds that the parcel isn't parked. Commands also
  wait for each other, and a worker doesn't end by itself while one keeps it from the requests.
- A request that can't be read is logged and left, and `status` says so. A new one replaces it.
- The worker logs `dropped PARCEL: scan ID` or `corrected PARCEL: scan ID is now ID` once that's
  saved. For a copy that's fed in later, it logs `ignored PARCEL: scan ID was withdrawn`, and that
  isn't a skipped line.

### Stopping
- At a signal, calls in flight are dropped, and are repeated at the next start. Input is read until
  it's quiet for 100 ms, or for a second and then to the end of the line, which gets a second more.
- A half line is logged, and saved after any that earlier stops left, even if the input then ends.
  The next line to end is joined to as many of the latest as make a scan, and the others are logged
  and dropped. A kill, or a last save that fails, may lose half a line.
- If two stops fall just before and after a field that is itself a scan, that scan is sent as well
  as its line's, since it could be the whole of another writer's line.
- Once a save has failed, a stop prints each unsaved scan on standard output before it reads on,
  with any new place, as input for the next start. It then ends by the signal and not with 0. If its
  last save works after all, the printed scans are kept too, and it logs that and exits with 0.

### The state folder
- Once a save fails, as on a full disk, the worker neither reads nor sends, and tries again every
  second. It carries on within about half a minute of the disk working again.
- A worker that starts on a full disk after a power cut, or a kill during a save, pauses in the same
  way even with nothing to save, if `history` isn't empty.
- A folder "no longer has what was saved" if its journal can't be read as the run ends, even with no
  scans held, or if it differs in any scan, rejection or withdrawal. An exact copy will do.
- Only one worker can use a state folder at a time, and none starts on a damaged journal, unless
  the damage could be a save that was cut short. So a journal that has lost its end needn't be
  refused, and the worker may start without those scans.
- Other files in the state folder are left alone, in releases/ too unless they're named like a
  request.
- The backlog has no limit, and is held in memory too. A million scans take about 250 MB, or
  650 MB if each is for a different parcel. Reading them back as a run ends takes about a second,
  and as much memory again.
