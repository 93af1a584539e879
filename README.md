# Parcel Scan Forwarder
A worker that reads parcel scans on standard input and posts them to a tracking service, with
several senders at once and in order for each parcel. It retries failed calls, parks a parcel whose
scan keeps being rejected, and keeps everything unacknowledged on disk for the next start.

## Running it
Build it with `stet release -o out/forwarder`, and ship the whole of out/. Then try it against the
stand-in service, which rejects any scan from the place "nowhere":

```sh
python3 test/tracking_service.py 8080 &
out/forwarder run --state data --url http://127.0.0.1:8080 <<'END'
{"parcel":"P1","event":"arrival","place":"dock 3","time":"2027-01-06T08:00:00Z"}
{"parcel":"P2","event":"arrival","place":"nowhere","time":"2027-01-06T08:00:05Z"}
{"parcel":"P2","event":"sorting","place":"belt 1","time":"2027-01-06T08:02:00Z"}
{"parcel":"P1","event":"departure","place":"gate 9","time":"2027-01-06T08:30:00Z"}
END
out/forwarder status --state data   # P1 was delivered. P2 is parked, holding 2 scans.
out/forwarder correct --state data --place "dock 3" P2
out/forwarder run --state data --url http://127.0.0.1:8080 </dev/null   # P2 is delivered.
out/forwarder history --state data
kill $!
```

Each line of input is one scan. `event` is `arrival`, `sorting` or `departure`, and `time` is in
RFC 3339. A line whose parcel or place has an unpaired surrogate escape, such as `\udce9`, isn't a
scan, and is logged and skipped. `--senders N` sets how many calls may be in flight, which is 8 by
default.

`run` stops at SIGTERM, SIGINT or SIGHUP, or once its input has ended and all that's left is parked.
Each scan is saved as it's read, during a stop too, so a kill, a second Ctrl-C or a power cut only
loses input that the worker was still taking in. Input can safely be fed in again, since a scan's
identifier is a hash of what it says.

**A stop can leave unread lines in a busy pipe,** and still exit with 0. The log gives the last line
that was read, and later ones have to be fed in again unless the next start reads the same pipe.

A stop in the middle of a line saves that half for the next start. **Input that starts mid-line can
be joined to another line's saved half,** and make a scan that never happened. So begin any new
input with a whole line.

To move or back up the state folder, stop the worker and copy the folder whole. **An incomplete copy
can lose scans with no error.**

As a run ends, it reads its state back. If the folder no longer has what was saved, the worker logs
that, and prints every scan that it holds on standard output, parked ones too, as input for the next
start. It then ends by its signal, or with 1 if none came. Its last message counts those scans. If
there are more lines, a failed save had printed the first ones, so leave those out. **The worker may
not notice any sooner, and doesn't restore the folder, the rejections or the history.** A kill
before then loses the scans.

| Exit code | Meaning |
|-|-|
| 0 | Done, or stopped by a signal with everything saved |
| 1 | The state folder or the input can't be used, the folder has lost what was saved, a named parcel isn't parked, none was chosen, or a correction would change nothing |
| 2 | A bad option, or one other than `--rename` that's given twice |
| 3 | The input ended, but a parcel is parked or a line wasn't a scan |

## Parked parcels
`status` lists each parked parcel, with its rejected scan and the latest reason. Three commands
request what's to happen to it. A running worker acts on a request, or else the next start does.

| Command | What the worker does |
|-|-|
| `release` | Sends the rejected scan again |
| `drop` | *Withdraws* the rejected scan, and sends the later ones |
| `correct`, with one or more of `--place`, `--event` and `--time` | Withdraws it, and sends a corrected scan with its own identifier, and then the later ones |

Each takes parcels by name, or by the identifier of the rejected scan, which `status` prints. In
place of those, `--at PLACE`, `--reason TEXT` or both choose the parked parcels whose rejected scan
has exactly that place and latest reason. `status` takes them too, as a preview. Only `release` has
`--all`.

```sh
out/forwarder status --state data --at belt7
out/forwarder correct --state data --at belt7 --place "belt 7"
```

A request replaces one that's still waiting for that parcel, but **a drop that's been carried out
can't be undone.** Copies of a withdrawn scan are ignored for good, even if they're fed in again,
unless a correction gives that very scan.

`history` prints every withdrawal that has been carried out, oldest first, one JSON object to a
line. It has `action` ("dropped" or "corrected"), `at`, the latest rejection's `reason`, the `scan`
that was sent and, for a correction, the new one in `to`.

When you upgrade from a version without `drop` and `correct`, restart the worker before you use
them. An older worker takes any request for a release, and can't open a folder with a withdrawal.

## Renaming a place
If a scanner keeps reporting the wrong place, give `run` a `--rename OLD=NEW` for each such place:

```sh
out/forwarder run --state data --url http://127.0.0.1:8080 --rename "belt7=belt 7" <scans.jsonl
```

A scan that this run reads with exactly the place OLD is kept and sent with the place NEW, and with
the identifier that it would have had if its line had said NEW. The first time, the log says
`renaming belt7 to "belt 7"`. A rename isn't in `history`, and doesn't affect the exit code.

The value is split at its first `=`, and nothing is trimmed. Neither part may be blank, no OLD may
be given twice, and no NEW may also be an OLD. If OLD starts with a dash, write `--rename=OLD=NEW`.

Scans that are already held keep their place, so those still need `correct`. The option isn't saved,
and **the service only recognizes input that's fed in again if it's renamed the same way.** The same
goes for the worker, with a renamed scan that you've since dropped or corrected. A rename never
brings back a withdrawn scan: a line is ignored if its scan is withdrawn with either place.

## The tracking service
The worker sends `POST URL/scans`. The body is the scan with an `id` added, which is also in the
`Idempotency-Key` header. The service has to record each `id` once, and accept a repeat again.

| Answer | Meaning | What the worker does |
|-|-|-|
| 200 or 201, `{"accepted": ID}` | Acknowledged | Sends the parcel's next scan |
| 422, `{"rejected": ID, "reason": TEXT}` | Rejected | Retries, and parks the parcel at the third rejection |
| Anything else, or nothing in 10 s | An outage | Retries for as long as it takes |

A reason that's missing or null is kept as `no reason given`, and any other that isn't text as its
JSON, just as the service wrote it. In any answer, one leading byte-order mark is ignored, and bytes
that aren't UTF-8 are read as U+FFFD.

The wait before a retry doubles from 1 second up to 1 minute, less a random part of up to half.

A scan is *failing* if its last call in this run ended in an outage. Calls for failing scans take at
most half of the senders, rounded down, and other calls may use any. With one sender, all scans take
turns at it, so failing ones can delay the rest. First calls that fail, as after a restart, aren't
limited, and can still delay others.

A failing scan is never parked, and `status` doesn't list it. If it keeps failing while other scans
are acknowledged, the log names it once, as `failing PARCEL: scan ID: REASON`.

## What's proved, and what's tested
The *backlog* is the scans that are held, with their rejections and the history. The *scheduler*
hands scans out to the senders, each when its parcel's *turn* is due. The *journal* keeps the
backlog's changes on disk, and a *compaction* rewrites it to take less room.

**Proved, for every input**

Order and parking (src/dispatch.stet, src/backlog.stet):
- The scheduler only hands out a parcel's oldest unacknowledged scan, and never while that parcel
  has a call in flight or is parked.
- Scans join their parcel's queue at the back. Unless it's withdrawn, one only leaves from the
  front, unchanged, when its call is acknowledged. An answer, a release or a withdrawal for one
  parcel changes no other's scans.
- An outage leaves the backlog as it was, so only rejections can park a parcel. An answer counts as
  an acknowledgment or a rejection exactly when it has the status in the table above, and its text
  decodes as a verdict that names the scan (src/tracking.stet). Turning its bytes into text, that
  any reason will do, which reason is kept, and that it takes three rejections are only tested.
- A parked parcel stays parked until it's released or its rejected scan is withdrawn.

Requests and withdrawals (src/operator.stet, src/choice.stet, src/worker.stet, src/backlog.stet):
- Only `release`, `drop` and `correct` make requests, each of its own kind, and for parcels that it
  was given or that its options chose. `--at` and `--reason` choose exactly the parked parcels that
  match. That `correct` passes on the values that were typed is only tested.
- A command makes no request unless it has found one for each parcel, and no correction if a scan
  would stay the same. It only succeeds if it made them all. It prints nothing until after its last
  request, except to log a long wait for its turn. Finding the right request for each parcel is only
  tested.
- The worker only releases a parcel, or withdraws a scan, as a request that it has just read for
  that parcel says. It's only tested that every request is carried out, reads back as it was made,
  replaces a waiting one, and can't apply again if the parcel is parked again.
- A withdrawal is of a parked parcel's rejected scan. It takes out every copy of that scan and
  nothing else, and puts any corrected scan at the front with no rejections. That scan differs only
  as the request says. Its identifier is only tested.
- Each withdrawal joins the history once, as it's carried out, and nothing leaves the history.
- A scan is withdrawn from then until a correction gives that very scan. Meanwhile it isn't held,
  and the scheduler never hands it out.

Renaming (src/renames.stet, src/worker.stet):
- A set of renames is refused exactly when an OLD is given twice, or a NEW is also an OLD. Splitting
  the option's values, checking their places, and that the worker uses the ones that were typed, are
  only tested.
- A scan at an OLD becomes what a correction to its NEW would give, and only its place and
  identifier change. Any other scan stays just as it was. The new identifier's value is only tested.
- A scan is only renamed as it comes in, and keeps its position. One that's already withdrawn, as it
  was read or as it's renamed, isn't taken in. Once it's in, a renamed scan isn't a copy of the
  original, so it still goes out if the original is dropped later.

Taking turns (src/dispatch.stet, src/turn_queue.stet, src/worker.stet):
- Every parcel that has scans and isn't parked is either in flight or has a turn to come. The
  scheduler hands out a scan whenever a turn is due and there's room for its call, and of those
  turns it takes the one that has been due for longest.
- With two or more senders, it never has more calls in flight for failing scans than half of the
  senders. Any other scan only needs a free sender. A scan counts as failing exactly when its last
  call in this run ended in an outage. That the senders' rests between failing scans delay no other
  scan is only tested.
- A parcel's first scan, the scan after an acknowledgment or a withdrawal, a released parcel and, at
  a start, every parcel that isn't parked are due at once. A retry is due within a minute. Nothing
  that happens to one parcel changes when another's turn is due. That the worker gives the scheduler
  the right time and number of senders, and wakes when a turn is due, is only tested.
- Nothing is proved of how long a due turn waits for a sender, and scans that are being rejected may
  take them all until they're parked. That each failing scan gets its turn is only tested.
- Unless it's stopped or a save fails, the worker goes on until its input is over and all that's
  left is parked. That it waits out a failed save is only tested.

Sending (src/worker.stet, src/tracking.stet):
- Only scans that the scheduler handed out are queued for the senders. A sender posts the scan that
  it took, with that scan's identifier as the key, and reports the outcome for that scan's parcel.
  That every scan and answer gets through the queues, just once, is only tested.

Saving (src/worker.stet, src/journal.stet, src/backlog.stet):
- Every scan that the input's reader returns joins the changes to save, in order and with any
  rename, unless it's withdrawn. A shutdown stops reading and takes the waiting answers before its
  last save.
- Before a scan is handed out, and before a shutdown succeeds, every change has been appended to the
  journal without an error. Those changes lead from the backlog that the worker started with to the
  one in memory, with the same scans, identifiers, rejections and withdrawals, in the same order for
  each parcel. So a withdrawal is saved before anything more goes out.
- Each record in the journal reads back as it was written, and has the effect that its changes had.
  One that can't be decoded, or doesn't fit the backlog, is refused.
- A compaction lists changes that build the same backlog from an empty one, with each parcel's
  withdrawals. That it keeps the order between different parcels' withdrawals is only tested.
- A shutdown only succeeds once it has passed the reader's unfinished line on to be saved. Saving
  that line, and joining it to its other half, are only tested.
- These proofs stop at Stet's server/wal. That each listed change is written to it, and that a start
  gets every record back in order, is only tested.
- The worker only waits for more input when no change is unsaved or, in a stop, when it has counted
  every unsaved one as printed. The printing itself is only tested.
- Every shutdown checks the folder: it only succeeds if it has read the journal back, and found just
  the backlog that's in memory. That an untouched folder passes, and that the scans are printed if
  it doesn't, are only tested.

Given how the input ended, whether a signal came, and the counts of parked parcels and skipped
lines, a run chooses the right exit code (src/main.stet). That those facts are right, that it then
exits with that code, and the codes for other failures are only tested.

Only the functions that keep the journal, the requests and the unfinished line can change a file.
That they leave other people's files alone is only tested.

**Checked as it runs:** that an answer is for a parcel with a call in flight, and that the queues
have room. If one failed, the worker would panic, and the next start would resume from the journal.

**Only tested,** besides what's named above: reading scans and making their identifiers, refusing
repeated options, how the waits grow, the 10 s limit, signals, what `status` and `history` print,
the log, and printing the scans that can't be saved.
- src/main.tests runs the whole program against a fake service, with simulated outages, kills, power
  cuts, failing disks and journals that are changed under the worker.
- src/operator.tests does the same for `drop`, `correct`, `history` and `--rename`. It also races a
  command with the worker, and with another command, at each file operation.
- src/journal.tests aims those machine faults at a compaction, and compacts under a reader at each
  of its file operations. It uses a small program in place of the worker, which only compacts after
  4 MiB.
- test/run.py runs the built program with real signals, compactions, a save that fails, a pipe that
  outlives a worker, a release whose output is lost, too few file descriptors, and backlogs of
  40,000 scans, one of which loses its folder.
- test/corrections.py corrects 2,000 parcels, kills the worker twice, and compares `history` after
  100,000 more scans.
- test/renames.py renames places for 5,000 parcels, restarts the worker, and feeds them in again.
- slow/failing_parcels.py, which is run by hand, gives it 2,000 parcels that always get a 500.
