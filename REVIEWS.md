# Reviews

The five bugs in the two reviews of 2027-01-08 have since been fixed, and a fix that causes an outage
now says so. The owner has settled their other questions as built.

## 2027-01-08, after "Copies today" (c09f5ee)

There are two small bugs, and neither is in placement, waves, named settings or fixes.

### What was tried

All of it was on the built page in Chromium.

- 1,200 generated links, of up to 100 copies on 24 machines, against a new model written from README.md.
  They agreed on the start and end, each wave, the lowest capacity, the named settings, the least limit to
  raise, the caution about a number, and each fix and its luck. So did the copies drawn on each machine,
  in updates of under 40 moments.
- 990 random steps by mouse and keys: good and bad entries, adding and removing machines, "Make all like
  this", fixes, undo and redo. The address and the verdict were right after each.
- Odd entries, damaged links, double clicks, phone widths, and printing 101 waves on 24 machines.
- Late stalls of 100 copies on 24 machines, where a change took about 0.3 seconds.

### Bugs

1. **A link whose "=" signs have been escaped opens the example with no warning.**
   - Input: `?name%3Dapi%26copies%3D6%26old%3D1024%26new%3D1024%26machines%3Da-8-0%26extra%3D1%26missing%3D0`.
     That's a good link after something on its way has escaped the query once more. It's the same with
     "Copy link"'s own, and when only the "=" signs are escaped.
   - Right: either its settings, which finish in 7 waves, or the warning. README.md says that a link
     that's damaged or cut short "opens an example, with a warning".
   - Seen: the example's 12 copies and "The update stalls in wave 7", with nothing to say that these
     aren't the sender's settings. A link that's cut within its first word, as `?nam`, has no warning either.
2. **Undo can turn an open machine's form into another machine's.**
   - Input: open `?copies=6&old=1024&new=1024&machines=a-8-0-2-0_b-8-0-2-0-1_b-16-0-2-0-2&extra=1&missing=0`.
     Add a machine to zone A, open B1, and click in its "Copies today". Press Ctrl+Z, and then the up arrow.
   - Right: the form stays B1's, which goes from 1 to 2, or else it closes. The undo didn't touch B1.
   - Seen: the form stays open with the focus in the same field, but is now headed "Machine B2". B2 goes
     from 2 to 3, and B1 stays at 1.

### For the owner to decide

These are as README.md says, but could mislead.

- **Should a bare number in "Other work" change its unit at 64?** Open
  `?copies=6&old=32768&new=32768&machines=a-256-0&extra=1&missing=0`, and A1, whose size is typed in GiB
  just above. "63" is 63 GiB, and the update stalls. "100" is 100 MiB, and it finishes, though with 100 GiB
  the service wouldn't even fit. The only sign is the unit that the field shows afterward.
- **Should a stall mention a lower limit that would finish?**
  `?copies=9&old=100&new=4096&spread=strict&lead=3&machines=a-16-0_a-32-1500_b-12-1500&extra=3&missing=1`
  says of Extra, "Allowing 5 would let it finish." So would 2, with luck, and no line or fix says so.
- **Should "Require even" be able to overrule a 0?** In
  `?copies=6&old=1024&new=1024&spread=strict&machines=a-8-0-2-0_b-8-0-2-0_c-8-0-2-0-0&extra=1&missing=0`,
  C1 is given 0 and starts with 2, though A1 and B1 have space. The caution shows, and the ticket allows
  it. But a service that has lost a zone is only drawn as it is once the other machines have numbers too.

## 2027-01-08, a second look at the same code (40505e6)

There are three more bugs: one in reading links, and two in how the page is shown. The two above are
still open.

### What was tried

This went where the review above didn't, on the built page in Chromium.

- 980 generated links, at widths from 320 to 1,920 pixels. At 2,199 moments, the blocks and gauges were
  to scale and inside their machines, and the chart's column agreed with them. The sheet's tables agreed
  with its Markdown, and the Kubernetes text parsed as YAML and had the settings.
- 1,152 squares of the map, each of which gave the verdict that it promised.
- 573 runs of edits, after which the update or the sheet was the same as on a fresh load of its address.
- A space at every position of two examples' links.
- The player and its keys, undo with Caps Lock and a Russian keyboard, the clipboard, the download, touch
  in the phone's drawer, pressing one spot repeatedly, dark mode and printing from it, and high contrast.
- 255 settings of 100 copies under "Require even", chosen to be slow. The worst loaded in 2.4 seconds.

### Bugs

1. **A link that's damaged in a setting's name can say that a stalled update finishes, with no warning.**
   - Input: the link of the example "Memory to spare, but no CPU", with a space in `newcpu`, as a wrapped
     line can leave:
     `?name=encoder&copies=6&old=1024&new=1024&oldcpu=1000&new%20cpu=1500&lead=1&machines=a-16-1024-4-500_b-16-1024-4-500_c-16-1024-4-500&extra=1&missing=0&spread=prefer`.
   - Right: either the sender's "The update stalls in wave 4", or the warning that README.md promises for
     a damaged link.
   - Seen: "The update finishes in 7 waves", with no warning. The new copy's CPU is 0, and all else is the
     sender's, so it looks like the real thing. A space anywhere in or beside `oldcpu` does the same, and so
     does one in `alone` in the link of "One copy on every machine", which should stall in wave 1.
2. **A machine's form can jump as its size is stepped, so the next press changes another setting.**
   - Input: on a touch screen of 360 by 800, open
     `?copies=6&old=1024&new=1024&machines=a-16-1024_a-8-1024_a-10-1024&extra=1&missing=0`, then
     "Change settings" and A3. Tap the minus of "Size in GiB" three times in one spot, a second apart.
   - Right: A3 has 7 GiB, and still 1 GiB of other work.
   - Seen: the form moves up 40 pixels after the first tap, and the other two land on the minus of "Other
     work". A3 has 9 GiB, with 512 MiB of other work. With `machines=a-16-1024_a-16-1024_a-100-1024`, the
     same happens at 375 by 667, and at 1366 by 768 the second click misses the form and closes it.
3. **In high contrast, the machines, small copies and the chart aren't drawn.**
   - Input: turn on forced colors, as Windows' contrast themes do (here, by Chromium's emulation). Open
     `?copies=60&old=256&new=256&oldcpu=100&newcpu=100&machines=a-16-2048_b-16-2048_c-8-1024&extra=6&missing=6`.
   - Right: the copies can be seen on their machines, as SPEC.md asks. README.md says that all memory that
     copies take shows.
   - Seen: no machine has walls, and none of the 66 copies shows in memory, so only the other work is
     drawn. A1's and B1's gauges are blank, the chart has no bars, and the legend has no swatch but "No
     place". The words and counts are still right. The first example has no walls or bars either.

### For the owner to decide

- **Should the Kubernetes text take away a rule that's off?** It's headed "To merge into a Kubernetes
  Deployment", and just leaves such a rule out. Open "One copy on every machine", and pick "Let copies share
  machines". The page says that it finishes, but the text has no `affinity`, and no word about removing
  it. A merge should then keep the very rule that stalls the update. No cluster was tried.
- **Should a fix that causes an outage say so?** In `?copies=1&old=3072&new=3072&machines=a-4-0&extra=1&missing=0`,
  the first fix is "Allow 1 missing", which leaves no copy serving. The caution only shows once it's picked,
  so someone who reads the sheet sees that advice under "Lowest capacity: 1 of 1 (100%)", with no warning.
