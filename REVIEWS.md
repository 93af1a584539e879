# Reviews
Both bugs below have since been fixed, as have items 8, 15 and 17, and item 2's null reason.

## 2027-01-06, at 30054ee
One bug was found. Everything here was seen in the built program, against a stand-in service.

### Bug: a stop loses the backlog, and reports success, if the journal was replaced while in use
With nothing listening on port 1:

```sh
tmp/main run --state data --url http://127.0.0.1:1 </dev/null
cp -a data old
echo '{"parcel":"P1","event":"arrival","place":"dock 3","time":"2027-01-06T08:00:00Z"}' |
  tmp/main run --state data --url http://127.0.0.1:1 &
sleep 1; rm -r data; mv old data; sleep 5; kill $!; wait $!; echo $?
tmp/main status --state data
```

**Right answer:** the worker saves the scan that it still holds, or else prints it and doesn't exit
with 0. SPEC.md says that everything unacknowledged is saved on shutdown, as does rule 2, and
README.md gives 0 for a stop "with everything saved". README.md does say to stop the worker before
moving the folder, so it takes an operator's mistake, but nothing tells them of it.

**What it did:** it gave no warning, logged `scans kept: 1` and exited with 0. `status` then said
`scans kept: 0`. With 101 scans held, it also exited with 0, and lost 100 or all of them, after the
folder was removed, the journal's files were emptied, or a backup was copied over them.

If one more scan comes in first, the worker does notice, and its stop fails. But after "any scans
that weren't saved follow on standard output" it prints only that one, of the 102 that it holds. The
others are lost as before.

### For the owner to decide
These follow from README.md or NOTES.md, but could hurt a user.
1. **Halves of different lines can make a scan that never happened.** A stop fell 30 bytes into A's
   arrival at "dock". The next run's input began 30 bytes into B's arrival at "gate 9", as a live
   feed that's joined part way might. The service was told that A arrived at "gate 9" at B's time,
   with no warning and exit code 0.
2. **A 422 with `"reason": null` blocks its parcel for good,** though it names the scan in
   `rejected`. It counts as an outage, so `status` doesn't list the parcel, `drop` refuses it, and
   the run doesn't end. A scan that always gets a 400 is never parked either.
3. **A drop leaves a renamed copy that's already held.** P was parked at "nowhere", holding scans 1
   and 2. Both were fed in again with `--rename nowhere=good`, and then came `drop P`. The service
   got 2, the renamed 1, and 2, so it recorded the dropped scan, and out of order.
4. **A scan that was renamed and then dropped goes out** if it's fed in again without the rename.
   The other way round, a dropped scan that's fed in with a rename is ignored (NOTES.md's question).
5. **A journal that's cut in half loses scans, with exit code 0.** Of 100, 50 were delivered, and
   the log spoke only of 6 bytes that it removed.
6. **A kill loses the half line that an earlier clean stop saved.** The rest of that line was then
   skipped, with exit code 3, and the parcel's next scan went out without it.
7. **Parcels that are on their way to being parked can take every sender.** Behind 400 whose
   rejections took 200 ms each, a good parcel's two scans took 17 s.

### Also tried
- Times at the ends of their range, leap seconds, byte-order marks, control characters, repeated
  and nested fields, and lines of 70 and 100 MiB. Thirteen odd sets of renames, and `history` fed
  back into `run`.
- Redirects, and slow, cut, chunked, huge and mismatched answers, among good ones.
- 6,000 scans through one pipe across 116 stops, with renames, corrections and a failing service,
  and again across 60 kills with drops. None was lost or out of order, and `history` had as many
  lines as there were withdrawals.
- A save that fails, a linked state folder, two workers, input that breaks, a closed or unread log,
  too few file descriptors, and a journal with a flipped bit or a missing file. Without journal.0,
  `run` rightly says that it's damaged, but `status` fails with "no worker has run".
- A million scans with 10,000 renames were read in 2 s. Releasing or correcting 40,000 parcels took
  15 to 24 s.

## 2027-01-06, second review, at c65b8e8
One more bug was found, in the same code. Everything here was seen in the built program. The first
review's findings weren't tried again.

### Bug: a second Ctrl-C, or a kill during a stop, loses every scan read since the stop began
In an interactive shell, with nothing listening on port 1:

```sh
feed() { for n in $(seq 200); do
  echo '{"parcel":"P'$n'","event":"arrival","place":"dock","time":"2027-01-06T08:00:00Z"}' || break
  echo $n >fed; sleep 0.02
done; }
feed | tmp/main run --state data --url http://127.0.0.1:1 &
sleep 1; kill -INT $!; sleep 0.8; kill -INT $!; wait $!
cat fed; tmp/main status --state data
```

**Right answer:** the 80 or so scans that were fed in are kept, except perhaps the last. A second
SIGINT may fairly end the worker as a kill does. But README.md says that "each scan is saved as it's
read, so a kill or a power cut only loses input that the worker was still taking in", and rule 2
keeps a scan "through a shutdown too". A SIGKILL alone, at the same moment, kept 80 of 80.

**What it did:** it kept 44 of 80, and ended by the signal. It logged neither the loss nor the line
from which to feed in again. SIGTERM and then SIGKILL kept 45 of 80. With a large file as its input,
and two SIGINTs half a second apart, it had read 292,072 lines and kept 123,552. One SIGINT, or two
SIGTERMs, lost nothing of the feed above.

### For the owner to decide
These are numbered on from the first review's. README.md or NOTES.md allows 9 to 14.

8. **Two parcels can become one, and lose a scan with no warning.** `"P\udce9"` and `"P\udce8"`,
   which is how Python can write names that aren't UTF-8, arrived at the same place and time. Both
   were sent as "P" and U+FFFD, with one identifier, so the service recorded one scan.
9. **A clean stop leaves whole lines behind in a busy pipe.** Of 534,910 lines that a writer had
   written without an error, 531,845 were kept, and the exit code was 0. The other 3,065 went with
   the pipe. The log does give the last line that was read, but rule 8 seems to promise them all.
10. **Failing scans can hold up a good parcel for minutes.** With 8 senders, a good scan waited 121 s
    behind 100 parcels whose first calls timed out, and 46 s behind 2,000 that always got a 500.
    After those first calls, a good scan took 0.1 s, but one that had a single 500 waited 46 s.
11. **A line can be lost with exit code 0.** The half line that a clean stop saved was dropped when
    the next run's input was another scan, or just a blank line. That's logged, but the run ends
    with `lines skipped: 0`, and `status` doesn't show that a half line is waiting. A run that
    skipped a line also exits with 0 if a signal stops it, which is how a live feed's run ends.
12. **The log may not say which scan was skipped.** It cuts a line at about 1 KB. With a 2,000-byte
    extra field first, and the event "Arrival", it didn't name the parcel, whose next scan went out.
    `status` cuts a long reason in the same way, though `--reason` needs all of it.
13. **Restarts hurry a parking.** Three short runs parked a parcel in 0.6 s, with no retry waits.
14. **An extra field can be sent as a scan.** With stops just before and after the scan in a line's
    `"prev"` field, the service got both scans, and the last run exited with 0.
15. **A second `--at` replaces the first, with no warning.** `correct --at belt7 --at g9 --place ok`
    corrected only the parcel at g9, and exited with 0. `status` and `drop` do the same. An operator
    may expect both, since `--rename` can be repeated.
16. **Ctrl-C leaves a large `correct` partly done.** Of 20,000 parcels, 747 were corrected.
17. **More answers block a parcel as in item 2:** a 422 whose reason is in Latin-1, and a 200 whose
    body starts with a byte-order mark. Both named the scan, and both counted as outages.

### Also tried
- Nineteen forms of `--url`, ten of `--state`, and 1, 3, 100 and 1,000 senders against a slow
  service, which saw exactly that many calls at once.
- Fourteen times, by `correct --time` and as input. Both ways gave the same scan and identifier, or
  both refused it. Parcels named like options, or like another's scan identifier, where the name wins.
- Correcting a scan into one that's held later, and correcting it twice, back to the original, and
  then dropping it, with the input fed in again at each step.
- Control characters and long names through `history`, and through the scans that a failed stop
  prints. Both came back exactly.
- A stop at every byte of a line with multi-byte characters, byte-order marks and CRLF. A half line
  that can't be saved, which fails the stop. Input from a terminal and a socket, and an ignored SIGHUP.
- HTTP/1.0, connections closed without notice, interim and doubled answers, and extra fields. A 202,
  a 429 and gzip that wasn't asked for count as outages.
- One state folder inside another's releases/, and other people's files named like the journal. Under
  a running worker, the folder was touched, copied, hard-linked, and moved away and back, and it lost
  nothing. If releases/ is a link out of the folder, the worker logs that, and `status` prints nothing
  on standard output.
- 2.2 million scans from one open file across six stops, with none skipped, and `status` while 3
  million were read. Releasing 20,000 parcels took 8 s by name, and 11 s by identifier.
