# Reviews

## 2027-01-06, at 30054ee
One bug was found. Everything here was seen in the built program, against a stand-in service.

### Bug: a stop loses the backlog, and reports success, if the journal was replaced while in use
With nothing listening on port 1:

```sh
tmp/main run --state data --url http://127.0.0.1:1 </dev/null
cp -a data old
echo '{"parcel":"P1","event":"arrival","place":"dock 3","time":"2027-01-06T08:00:00Z"}' |
  tmp/main run --state data --url http://127.0.0.1:1 &
sleep 1; rm -r data; mv old data; sleep 5; kill $!; wait $!; echo $?
tmp/main status --state data
```

**Right answer:** the worker saves the scan that it still holds, or else prints it and doesn't exit
with 0. SPEC.md says that everything unacknowledged is saved on shutdown, as does rule 2, and
README.md gives 0 for a stop "with everything saved". README.md does say to stop the worker before
moving the folder, so it takes an operator's mistake, but nothing tells them of it.

**What it did:** it gave no warning, logged `scans kept: 1` and exited with 0. `status` then said
`scans kept: 0`. With 101 scans held, it also exited with 0, and lost 100 or all of them, after the
folder was removed, the journal's files were emptied, or a backup was copied over them.

If one more scan comes in first, the worker does notice, and its stop fails. But after "any scans
that weren't saved follow on standard output" it prints only that one, of the 102 that it holds. The
others are lost as before.

### For the owner to decide
These follow from README.md or NOTES.md, but could hurt a user.
1. **Halves of different lines can make a scan that never happened.** A stop fell 30 bytes into A's
   arrival at "dock". The next run's input began 30 bytes into B's arrival at "gate 9", as a live
   feed that's joined part way might. The service was told that A arrived at "gate 9" at B's time,
   with no warning and exit code 0.
2. **A 422 with `"reason": null` blocks its parcel for good,** though it names the scan in
   `rejected`. It counts as an outage, so `status` doesn't list the parcel, `drop` refuses it, and
   the run doesn't end. A scan that always gets a 400 is never parked either.
3. **A drop leaves a renamed copy that's already held.** P was parked at "nowhere", holding scans 1
   and 2. Both were fed in again with `--rename nowhere=good`, and then came `drop P`. The service
   got 2, the renamed 1, and 2, so it recorded the dropped scan, and out of order.
4. **A scan that was renamed and then dropped goes out** if it's fed in again without the rename.
   The other way round, a dropped scan that's fed in with a rename is ignored (NOTES.md's question).
5. **A journal that's cut in half loses scans, with exit code 0.** Of 100, 50 were delivered, and
   the log spoke only of 6 bytes that it removed.
6. **A kill loses the half line that an earlier clean stop saved.** The rest of that line was then
   skipped, with exit code 3, and the parcel's next scan went out without it.
7. **Parcels that are on their way to being parked can take every sender.** Behind 400 whose
   rejections took 200 ms each, a good parcel's two scans took 17 s.

### Also tried
- Times at the ends of their range, leap seconds, byte-order marks, control characters, repeated
  and nested fields, and lines of 70 and 100 MiB. Thirteen odd sets of renames, and `history` fed
  back into `run`.
- Redirects, and slow, cut, chunked, huge and mismatched answers, among good ones.
- 6,000 scans through one pipe across 116 stops, with renames, corrections and a failing service,
  and again across 60 kills with drops. None was lost or out of order, and `history` had as many
  lines as there were withdrawals.
- A save that fails, a linked state folder, two workers, input that breaks, a closed or unread log,
  too few file descriptors, and a journal with a flipped bit or a missing file. Without journal.0,
  `run` rightly says that it's damaged, but `status` fails with "no worker has run".
- A million scans with 10,000 renames were read in 2 s. Releasing or correcting 40,000 parcels took
  15 to 24 s.
