# Notes

## Open questions
- **What if the service will never take a scan?** SPEC.md only lets the operator release a parcel,
  and says that no scan goes out before the previous one is acknowledged. So there's no command to
  drop or edit a scan, and such a parcel stays parked until the service is put right.
- **Is a scan's "previous one" decided by its time, or by when it came in?** By when it came in.
  Scanners' clocks differ, and the worker can't know that an earlier scan is still on its way.
- **What if the service fails on one scan without rejecting it,** as with a 400, 413 or 500 every
  time? That counts as an outage, so the scan is retried for ever, and `status` doesn't list its
  parcel. Such parcels share the senders with the rest: behind 2,000 of them, a good scan waited
  47 s. The alternative is to park or slow a scan that keeps failing while others succeed, which
  could take a partial outage for a rejection.
- **Should a bad line hold up its parcel?** Today a line that names a parcel but has, say, an
  impossible time is skipped, and that parcel's later scans go out without it. The alternative is to
  park the parcel, which would need a way to correct or drop the line.
- **Does a journal that has lost its end have to be refused?** One that was cut short, as by a copy
  that didn't finish, looks like a power cut in a save. The worker starts without the scans that
  were cut off, and at most logs it. The alternative is to note its length at each clean shutdown.

## Rules that must always hold
1. A scan never goes out before the previous one for its parcel has been acknowledged.
2. No scan is lost. One that the worker has taken in is kept until the service acknowledges it,
   through a shutdown too, and even if it was in flight.
3. A scan has the same identifier every time that it's sent.
4. An outage never parks a parcel, however long it lasts. Only repeated rejections do.
5. A parked parcel never holds up any other.
6. Nothing of a parked parcel goes out until the operator releases it.

## Other rules that a user would notice
- Two lines with the same parcel, event, place and instant are the same scan. Both are sent, with
  the same identifier.
- A scan's other fields aren't forwarded, and its time is sent in UTC.
- A line that isn't a scan is logged and skipped, and holds up no parcel. Blank lines are ignored.
- Rejections of a scan add up across outages and restarts. A release starts the count again.
- A rejection needn't have a `reason`, but if that's there and isn't text, the answer is an outage.
- Retry waits aren't saved, so each start tries every parcel that isn't parked at once.
- A sender whose calls keep failing rests for up to 250 ms between them.
- A worker looks for releases every second, or after a minute if it had trouble with the requests.
  `release` releases nothing unless every parcel that it names is parked.
- Other files in the state folder are left alone, in releases/ too unless they're named like a
  request.
- At a signal, calls in flight are dropped, and are repeated at the next start. Input is read until
  it's quiet for 100 ms, or for a second and then to the end of the line. The log gives the number
  of the last whole line that was read, and later ones are for their writer to feed in again,
  unless the next start reads the same pipe.
- If a signal comes in the middle of a line, that half is logged and saved. The next start joins it
  to its first line if that makes a scan, and otherwise logs it and drops it. A kill loses it, and
  so does a shutdown whose save fails.
- Once a save fails, as on a full disk, the worker neither reads nor sends, and tries again every
  second. It carries on within about half a minute of the disk working again. If it's stopped
  first, it prints the unsaved scans on standard output, as input for the next start, and ends by
  the signal and not with 0.
- Only one worker can use a state folder at a time, and none starts on a damaged journal, unless
  the damage could be a save that was cut short.
- The backlog has no limit, and is held in memory too. A million scans take about 250 MB, or
  650 MB if each is for a different parcel.
