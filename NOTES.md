# Notes

## Open questions
- **What if the service will never take a scan?** SPEC.md only lets the operator release a parcel,
  and says that no scan goes out before the previous one is acknowledged. So there's no command to
  drop or edit a scan, and such a parcel stays parked until the service is put right.
- **Is a scan's "previous one" decided by its time, or by when it came in?** By when it came in.
  Scanners' clocks differ, and the worker can't know that an earlier scan is still on its way.

## Rules that must always hold
1. A scan never goes out before the previous one for its parcel has been acknowledged.
2. No scan is lost. One that the worker has taken in is kept until the service acknowledges it,
   through a shutdown too, and even if it was in flight.
3. A scan has the same identifier every time that it's sent.
4. An outage never parks a parcel, however long it lasts. Only repeated rejections do.
5. A parked parcel never holds up any other.
6. Nothing of a parked parcel goes out until the operator releases it.
