# Notes

## Open questions
- What should a stop print if a save fails, and the folder is lost only later in that same stop?
  Rule 13 has it print the unsaved scans at once, so they're out before their parcels' earlier ones.
  For now it then prints every scan that it holds, in order, and logs how many. Only that many last
  lines are to be fed in.

## Rules that must always hold
1. A scan never goes out before its parcel's earlier scans, other than withdrawn ones, have been
   acknowledged.
2. No scan is lost. One that the worker has taken in is kept until the service acknowledges it or
   the operator withdraws it, through a shutdown too, and even if it was in flight.
3. A scan has the same identifier every time that it's sent.
4. An outage never parks a parcel, however long it lasts and however many other calls succeed. Only
   repeated rejections do.
5. A parked parcel never holds up any other.
6. Nothing of a parked parcel goes out until the operator releases it, or withdraws its
   rejected scan by `drop` or `correct`.
7. With two or more senders, failing scans never take more than half of them, and each still gets
   its turn. A scan is *failing* if its last call in this run ended in an outage.
8. Clean stops lose no scan whose whole line was fed in, with nothing between its parts.
9. Only a parked parcel's rejected scan is ever withdrawn, and only as the operator asked. Each
   withdrawal is in `history` once, for good, before anything more of that parcel goes out.
10. A scan never goes out while it's withdrawn.
11. A rename changes only a scan's place and identifier, and never its position among its parcel's
    scans.
12. A scan whose place isn't the OLD of a `--rename` is kept and sent as it was read.
13. A kill during a stop loses no more than a kill at any other time.
14. A run only exits with 0 or 3 if the next start would find every scan that it still held.
15. An answer that doesn't name the scan never acknowledges or rejects it.

## Other rules that a user would notice
- A parcel's scans go in the order that they came in, whatever their times.
- Two lines with the same parcel, event, place and instant are the same scan. Both are sent, with
  the same identifier.
- A scan's other fields aren't forwarded, and its time is sent in UTC.
- A line that isn't a scan is logged and skipped, and parks nothing, so its parcel's later scans go
  out without it. Blank lines are ignored.
- A corrected scan goes to the front with no rejections, and with the identifier that it would have
  had as input. `correct` requests nothing if any parcel's scan would stay the same.
- Other copies of a withdrawn scan, held or fed in later, are ignored. One that's fed in is logged,
  but isn't a skipped line. Only a correction that gives that very scan brings it back.
- A scan that's withdrawn as it was read is ignored, and isn't renamed. One that's renamed into a
  withdrawn scan is ignored too, and logged with its new identifier.
- A line that a stop cut in two is renamed as the run that finishes it says. A correction's place is
  never renamed, even if it's an OLD. Unsaved scans that a stop prints have their new places.
- A request of any kind replaces one that's still waiting for that parcel. It applies once, and only
  to the parking that it was made for, even across a kill.
- A request that the worker has taken up can't be replaced. A command waits until the worker has
  saved it, even while the disk is full, and then finds that the parcel isn't parked. Commands also
  wait for each other, and a worker doesn't end by itself while one keeps it from the requests.
- A request that can't be read is logged and left, and `status` says so. A new one replaces it.
- `--at` and `--reason` choose among the parcels that are parked at that moment, by exactly the
  rejected scan's place and its latest reason. They're printed in the order of `status`.
- The worker logs `dropped PARCEL: scan ID` or `corrected PARCEL: scan ID is now ID` once
  that's saved, and `ignored PARCEL: scan ID was withdrawn` for a copy that's fed in.
- Rejections of a scan add up across outages and restarts. A release starts the count again.
- A reason that's kept as JSON keeps the service's spacing too, and `--reason` has to match it.
- Retry waits aren't saved, so each start tries every parcel that isn't parked at once.
- A failing scan that's kept back by rule 7 holds up no scan that isn't failing. Among the scans
  that may go, the longest due goes first.
- When a scan has its third or later outage in a row, and another was acknowledged since its
  previous outage, the log says `failing PARCEL: scan ID: REASON`, once for each scan in a run. Its
  later outages don't make the log say that calls are failing. A rejection breaks the row. A scan
  that's released or fed in again isn't named again.
- A sender whose calls keep failing rests for up to 250 ms between them. The rest after a failing
  scan's call only delays other failing scans.
- A worker looks for requests every second, or after a minute if it had trouble with them.
  `release`, `drop` and `correct` request nothing unless every parcel that they name is parked, and
  then request them all, whether or not their output can be written. They exit with 0 if they
  requested them all.
- Other files in the state folder are left alone, in releases/ too unless they're named like a
  request.
- At a signal, calls in flight are dropped, and are repeated at the next start. Input is read until
  it's quiet for 100 ms, or for a second and then to the end of the line. The log gives the number
  of the last whole line that was read, and later ones are for their writer to feed in again,
  unless the next start reads the same pipe.
- If a signal comes in the middle of a line, that half is logged and saved after any that earlier
  stops left, even if the input then ends. The next line to end is joined to as many of the latest
  as make a scan, and the others are logged and dropped. A kill, or a last save that fails, may lose
  half a line.
- If two stops fall just before and after a field that is itself a scan, that scan is sent as well
  as its line's, since it could be the whole of another writer's line.
- Once a save fails, as on a full disk, the worker neither reads nor sends, and tries again every
  second. It carries on within about half a minute of the disk working again. If it's stopped
  first, it prints the unsaved scans on standard output, as input for the next start, and ends by
  the signal and not with 0.
- A stop saves each scan before it reads on, or prints it once a save has failed. If its last save
  works after all, the printed scans are kept too, and it logs that and exits with 0.
- A folder "no longer has what was saved" if its journal can't be read as the run ends, even with no
  scans held, or if it differs in any scan, rejection or withdrawal. An exact copy will do.
- A worker that starts on a full disk after a power cut, or a kill during a save, pauses in the same
  way even with nothing to save, if `history` isn't empty.
- Only one worker can use a state folder at a time, and none starts on a damaged journal, unless
  the damage could be a save that was cut short. So a journal that has lost its end needn't be
  refused, and the worker may start without those scans.
- The backlog has no limit, and is held in memory too. A million scans take about 250 MB, or
  650 MB if each is for a different parcel. Reading them back as a run ends takes about a second,
  and as much memory again.
