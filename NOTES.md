# Notes

## Open questions

- **What does allowing a total let out?** Taken as: an administrator names the fields that may be
  summed, the fields that the totals may be broken down by, and the regions that may read them.
  Those regions can then learn the count and the sums for each combination of the breakdown's
  values, and no more. There is no smallest group, since leaving one out would give other rows than
  a single store does. So the total of a group with one record is that record's value, and totals
  from before and after a write show what it changed. Is that acceptable?
- **Are record ids restricted?** Taken as no. Ids, the number of records, and the names of types,
  fields and reports are known in every region. A secret serial number belongs in a field.
- **Where is a caller?** Taken as: in the region that their key was issued for, wherever they
  connect from. Administrators are trusted to issue keys honestly.

## Rules that must always hold

1. A value is only ever written to the folder of the region where its field is kept. That goes for
   a value that a report's filter compares it with, too.
2. Nobody is shown a value that their region may not read.
3. Nobody gets a result that was computed from, filtered by or joined on a field that their region
   may not read, except a total that an administrator allowed. They're told which field is in the way.
4. No step of a plan handles a value in a region that may not read it.
5. A permitted report gives exactly the rows that a single store would.
6. A write is saved in all of its regions or in none, and one that was acknowledged is never lost.
