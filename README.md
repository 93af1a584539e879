# Parcel Scan Forwarder
At a parcel depot, every arrival, sorting and departure produces a *scan*, which records where a
parcel was and when. This program reads those scans on standard input and posts them to a tracking
service. It makes several calls at once, and keeps each parcel's scans in order.

It retries a call that fails. If the service keeps rejecting a scan, it *parks* that parcel until
the operator steps in, and goes on with the others. Every scan that the service hasn't acknowledged
is kept in a *state folder*, so the next start carries on from there.

## Running it
Build it with `stet release -o out/forwarder`, and ship the whole of out/. Its `run` command is the
*worker*, which does the forwarding. This example tries it against the stand-in service, which
rejects any scan from the place "nowhere":

```sh
python3 test/tracking_service.py 8080 &
out/forwarder run --state data --url http://127.0.0.1:8080 <<'END'
{"parcel":"P1","event":"arrival","place":"dock 3","time":"2027-01-06T08:00:00Z"}
{"parcel":"P2","event":"arrival","place":"nowhere","time":"2027-01-06T08:00:05Z"}
{"parcel":"P2","event":"sorting","place":"belt 1","time":"2027-01-06T08:02:00Z"}
{"parcel":"P1","event":"departure","place":"gate 9","time":"2027-01-06T08:30:00Z"}
END
out/forwarder status --state data   # P1 was delivered. P2 is parked, holding 2 scans.
out/forwarder correct --state data --place "dock 3" P2
out/forwarder run --state data --url http://127.0.0.1:8080 </dev/null   # P2 is delivered.
out/forwarder history --state data
kill $!
```

Each line of input is one scan. `event` is `arrival`, `sorting` or `departure`, and `time` is in
RFC 3339. A line that isn't a scan is logged and skipped, and so is one whose parcel or place has an
unpaired surrogate escape, such as `\udce9`. `--senders N` sets how many calls may be in flight,
from 1 to 1,000. The default is 8.

`run` stops at SIGTERM, SIGINT or SIGHUP, or once its input has ended and all that's left is parked.
Each scan is saved as it's read, during a stop too, so a kill, a second Ctrl-C or a power cut only
loses input that the worker was still taking in. Input can safely be fed in again, since a scan's
identifier is a hash of what it says. Before you run it on a live feed, read the
[warnings](#warnings).

| Exit code | Meaning |
|-|-|
| 0 | Done, or stopped by a signal with everything saved |
| 1 | The state folder or the input can't be used, the folder has lost what was saved, a named parcel isn't parked, none was chosen, or a correction would change nothing |
| 2 | A bad option, or one other than `--rename` that's given twice |
| 3 | The input ended, but a parcel is parked or a line wasn't a scan |

## Parked parcels
`status` lists each parked parcel, with its rejected scan and the latest reason. Three commands
request what's to happen to it. A running worker acts on a request, or else the next start does.

| Command | What the worker does |
|-|-|
| `release` | Sends the rejected scan again |
| `drop` | *Withdraws* the rejected scan, and sends the later ones |
| `correct`, with one or more of `--place`, `--event` and `--time` | Withdraws it, and sends a corrected scan with its own identifier, and then the later ones |

Each takes parcels by name, or by the identifier of the rejected scan, which `status` prints. In
place of those, `--at PLACE`, `--reason TEXT` or both choose the parked parcels whose rejected scan
has exactly that place and latest reason. `status` takes them too, as a preview. Only `release` has
`--all`.

```sh
out/forwarder status --state data --at belt7
out/forwarder correct --state data --at belt7 --place "belt 7"
```

A request replaces one that's still waiting for that parcel, but **a drop that's been carried out
can't be undone.** Copies of a withdrawn scan are ignored for good, even if they're fed in again,
unless a correction gives that very scan.

`history` prints every withdrawal that has been carried out, oldest first, one JSON object to a
line. It has `action` ("dropped" or "corrected"), `at`, the latest rejection's `reason`, the `scan`
that was sent and, for a correction, the new one in `to`.

## Renaming a place
If a scanner keeps reporting the wrong place, give `run` a `--rename OLD=NEW` for each such place:

```sh
out/forwarder run --state data --url http://127.0.0.1:8080 --rename "belt7=belt 7" <scans.jsonl
```

A scan that this run reads with exactly the place OLD is kept and sent with the place NEW, and with
the identifier that it would have had if its line had said NEW. The first time, the log says
`renaming belt7 to "belt 7"`. A rename isn't in `history`, and doesn't affect the exit code.

The value is split at its first `=`, and nothing is trimmed. Neither part may be blank, no OLD may
be given twice, and no NEW may also be an OLD. If OLD starts with a dash, write `--rename=OLD=NEW`.

Scans that are already held keep their place, so those still need `correct`. The option isn't saved,
and **the service only recognizes input that's fed in again if it's renamed the same way.** The same
goes for the worker, with a renamed scan that you've since dropped or corrected. A rename never
brings back a withdrawn scan: a line is ignored if its scan is withdrawn with either place. But once
a renamed scan is held, it isn't a copy of the original, so it still goes out if the original is
dropped later.

## The tracking service
The worker sends `POST URL/scans`. The body is the scan with an `id` added, which is also in the
`Idempotency-Key` header. The service has to record each `id` once, and accept a repeat again.

| Answer | Meaning | What the worker does |
|-|-|-|
| 200 or 201, `{"accepted": ID}` | Acknowledged | Sends the parcel's next scan |
| 422, `{"rejected": ID, "reason": TEXT}` | Rejected | Retries, and parks the parcel at the third rejection |
| Anything else, or nothing in 10 s | An outage | Retries for as long as it takes |

A reason that's missing or null is kept as `no reason given`, and any other that isn't text as its
JSON, just as the service wrote it. In any answer, one leading byte-order mark is ignored, and bytes
that aren't UTF-8 are read as U+FFFD.

The wait before a retry doubles from 1 second up to 1 minute, less a random part of up to half.

A scan is *failing* if its last call in this run ended in an outage. Calls for failing scans take at
most half of the senders, rounded down, and other calls may use any. With one sender, all scans take
turns at it, so failing ones can delay the rest. First calls that fail, as after a restart, aren't
limited, and can still delay others.

A failing scan is never parked, and `status` doesn't list it. If it keeps failing while other scans
are acknowledged, the log names it once, as `failing PARCEL: scan ID: REASON`.

## Warnings
**A stop can leave unread lines in a busy pipe,** and still exit with 0. The log gives the last line
that was read, and later ones have to be fed in again unless the next start reads the same pipe.

A stop in the middle of a line saves that half for the next start. **Input that starts mid-line can
be joined to another line's saved half,** and make a scan that never happened. So begin any new
input with a whole line.

To move or back up the state folder, stop the worker and copy the folder whole. **An incomplete copy
can lose scans with no error.**

As a run ends, it reads its state back. If the folder no longer has what was saved, the worker logs
that, and prints every scan that it holds on standard output, parked ones too, as input for the next
start. It then ends by its signal, or with 1 if none came. Its last message counts those scans. If
there are more lines, a failed save had printed the first ones, so leave those out. **The worker may
not notice any sooner, and doesn't restore the folder, the rejections or the history.** A kill
before then loses the scans.

When you upgrade from a version without `drop` and `correct`, restart the worker before you use
them. An older worker takes any request for a release, and can't open a folder with a withdrawal.

## What's proved, and what's tested
### Proved for every input
`stet prove --list-claims` prints each claim in full. These are the main ones.

- **Order.** The only scan of a parcel that's handed out for sending is its oldest, and never while
  that parcel has a call in flight or is parked. A scan joins at the back of its parcel's queue, and
  only leaves when it's acknowledged or withdrawn.
- **Saving.** Once a line has been read as a scan, that scan is taken in unless it's withdrawn.
  Every change has been appended to the *journal*, which is the record in the state folder, before
  anything more is handed out. The worker only waits for more input when each change is saved or, in
  a stop, counted as printed.
- **Stopping.** A run only succeeds if it has read its journal back, and found just the scans,
  rejections and history that it holds in memory.
- **Outages.** An outage never parks a parcel. An answer is an acknowledgment or a rejection exactly
  when it has the status in the table above, and its text is a verdict that names the scan.
- **Parking.** A parked parcel stays parked until it's released or its rejected scan is withdrawn.
  It takes no sender, and what happens to one parcel changes no other's scans or when they're due.
- **Taking turns.** A scan is handed out whenever one is due and there's room for its call, and the
  one that has been due for longest goes first. A retry is due within a minute. With two or more
  senders, failing scans never have more than half of them.
- **Requests.** Only `release`, `drop` and `correct` make requests, each of its own kind and for the
  parcels that were chosen. A command requests nothing unless it has a request for every one of
  them. The worker only releases a parcel, or withdraws a scan, as a request for that parcel says.
- **Withdrawals.** A withdrawal takes out every copy of a parked parcel's rejected scan and nothing
  else, and joins the history once, for good. A scan is never handed out while it's withdrawn.
- **Renaming.** A scan is only renamed as it comes in, and only if its place is an OLD. It keeps its
  position, and only its place and identifier change.

The worker also checks as it runs that each answer is for a call in flight, and that its queues have
room. If a check failed, it would panic, and the next start would resume from the journal.

### Only tested
The proofs cover the program's decisions. These jobs around them are only tested:

- **Input:** reading scans, making their identifiers, and saving and joining half lines.
- **The disk:** that Stet's server/wal writes each record and gives it back in order, that a rewrite
  of the journal keeps the history's order across parcels, and that other people's files are left
  alone.
- **Failed saves:** waiting one out, printing the scans that a stop can't keep, and that an
  untouched folder isn't taken for a lost one.
- **Calls:** that each scan and answer passes between the worker's loop and its senders just once,
  turning an answer's bytes into text, which reason is kept, and that parking takes three
  rejections.
- **Time:** the 10 s limit, how the waits grow, the senders' rests, that the worker keeps to the
  right time and number of senders, and that each failing scan gets its turn. Nothing is proved of
  how long a scan waits for a sender, and scans that are being rejected may take them all until
  they're parked.
- **Requests:** that a command finds the right request for each parcel, and that it reads back as it
  was made, replaces a waiting one, and is carried out just once.
- **The command line:** reading the options and passing on the values that were typed, signals, the
  code that the program exits with, the log, and what `status` and `history` print.

### The tests
`stet test` runs the tests in src/, and `--scripts` adds those in test/.

- src/end_to_end/ runs the whole program against a fake service, with a file for each topic. It
  simulates outages, kills, power cuts, failing disks, changed journals and racing commands.
- A .tests file beside a module tests that module alone. src/journal.tests aims the machine's
  faults at a rewrite of the journal, using a small program in place of the worker.
- The scripts in test/ run the built program with real pipes, signals and files, and with up to
  100,000 scans.
- slow/failing_parcels.py, which is run by hand, gives it 2,000 parcels that always get a 500.
