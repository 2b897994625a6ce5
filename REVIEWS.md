# Reviews

## 2027-01-08, after "Copies today" (c09f5ee)

There are two small bugs, and neither is in placement, waves, named settings or fixes.

### What was tried

All of it was on the built page in Chromium.

- 1,200 generated links, of up to 100 copies on 24 machines, against a new model written from README.md.
  They agreed on the start and end, each wave, the lowest capacity, the named settings, the least limit to
  raise, the caution about a number, and each fix and its luck. So did the copies drawn on each machine,
  in updates of under 40 moments.
- 990 random steps by mouse and keys: good and bad entries, adding and removing machines, "Make all like
  this", fixes, undo and redo. The address and the verdict were right after each.
- Odd entries, damaged links, double clicks, phone widths, and printing 101 waves on 24 machines.
- Late stalls of 100 copies on 24 machines, where a change took about 0.3 seconds.

### Bugs

1. **A link whose "=" signs have been escaped opens the example with no warning.**
   - Input: `?name%3Dapi%26copies%3D6%26old%3D1024%26new%3D1024%26machines%3Da-8-0%26extra%3D1%26missing%3D0`.
     That's a good link after something on its way has escaped the query once more. It's the same with
     "Copy link"'s own, and when only the "=" signs are escaped.
   - Right: either its settings, which finish in 7 waves, or the warning. README.md says that a link
     that's damaged or cut short "opens an example, with a warning".
   - Seen: the example's 12 copies and "The update stalls in wave 7", with nothing to say that these
     aren't the sender's settings. A link that's cut within its first word, as `?nam`, has no warning either.
2. **Undo can turn an open machine's form into another machine's.**
   - Input: open `?copies=6&old=1024&new=1024&machines=a-8-0-2-0_b-8-0-2-0-1_b-16-0-2-0-2&extra=1&missing=0`.
     Add a machine to zone A, open B1, and click in its "Copies today". Press Ctrl+Z, and then the up arrow.
   - Right: the form stays B1's, which goes from 1 to 2, or else it closes. The undo didn't touch B1.
   - Seen: the form stays open with the focus in the same field, but is now headed "Machine B2". B2 goes
     from 2 to 3, and B1 stays at 1.

### For the owner to decide

These are as README.md says, but could mislead.

- **Should a bare number in "Other work" change its unit at 64?** Open
  `?copies=6&old=32768&new=32768&machines=a-256-0&extra=1&missing=0`, and A1, whose size is typed in GiB
  just above. "63" is 63 GiB, and the update stalls. "100" is 100 MiB, and it finishes, though with 100 GiB
  the service wouldn't even fit. The only sign is the unit that the field shows afterward.
- **Should a stall mention a lower limit that would finish?**
  `?copies=9&old=100&new=4096&spread=strict&lead=3&machines=a-16-0_a-32-1500_b-12-1500&extra=3&missing=1`
  says of Extra, "Allowing 5 would let it finish." So would 2, with luck, and no line or fix says so.
- **Should "Require even" be able to overrule a 0?** In
  `?copies=6&old=1024&new=1024&spread=strict&machines=a-8-0-2-0_b-8-0-2-0_c-8-0-2-0-0&extra=1&missing=0`,
  C1 is given 0 and starts with 2, though A1 and B1 have space. The caution shows, and the ticket allows
  it. But a service that has lost a zone is only drawn as it is once the other machines have numbers too.
