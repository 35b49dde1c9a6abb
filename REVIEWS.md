# Reviews

## 2027-01-08, at eab60a8
**No bug found.** All of this was tried on the built program:
- 4,000 dense random drawings, against a separate model of README.md's rules. They had crossings, power loops, ties, two controllers, two supplies and comments. Both refused the same 639, and agreed on all five commands' output, apart from spacing, and exit codes for the rest.
- Odd text: byte-order marks, CR LF, wide and control characters, Latin-1, `,` and `"` as names, `/` as a lamp, a controller and a color, an empty file, and a sketch pasted twice.
- Malformed and extreme currents, resistances, colors and first numbers, and pictures of the wrong size.
- A link, pipes and a folder as input, a sketch given as its own picture, and a closed standard output.
- `numbers`, `load`, `drop` and `map` on 14 large shapes, with up to a million lamps and a million feeds. The worst took 3.1 s and 645 MB.

### For the owner to decide
Each of these is what README.md or NOTES.md describes, but could hurt a user. The worst is first. A `;` stands for a line break.

1. **`drop` passes a strip that would run hot, if its feeds have unequal leads.**
   ```
   lamp o 1A
   supply A 10A
   controller C
   volts A 12V
   volts o 11V 13V
   resistance o 5mohm
   resistance - 5m 1mm2
   limit o 3A
   drawing:
   CAooooo-A
   ```
   It gives the feeds 3 A and 2 A, and exits with 0. Solved as a circuit, about 4.6 A enters at the left, against a limit of 3 A, since the right feed is behind 0.175 ohm. README.md calls `drop` an estimate, but its output doesn't. Should it warn when feeds share a stretch?
2. **DIM TO can leave a supply overloaded.** `lamp o 1A; supply A 1A; controller C; volts A 5V; volts o 4.5V 5.5V; resistance o 1mohm; limit o 3A; drawing:; CAoooo` reports the overload and exits with 3, but ends with `DIM TO: 75%`. Someone who follows that still draws 3 A from a 1 A supply, which needs 25%. Should DIM TO allow for the supplies' ratings?
3. **Wiring with no settings passes `drop` in silence.** `lamp o 10A; supply A 100A; controller C; volts A 5V; volts o 4.5V 5.5V; resistance o 1mohm; drawing:; CA--------------------ooooo` sends 50 A through cable that loses nothing and has no limit, and exits with 0. Likewise, `limit -| 1A` lets 5 A through `#`, `+` and `>`. Should `drop` name the characters that it didn't check?
4. **If `/` is a lamp, a typo can hide lamps.** `lamp o 60mA; lamp / 60mA; supply A 100mA; controller C; drawing:; CAo//oo0oo` has a zero for an `o`. `load` counts one lamp, finds `0.040 A to spare` and exits with 0. Without the typo, the line is refused. Two other cases bear on the open question in NOTES.md, since adding a comment changes the answer, which the ticket rules out:
   - With those declarations, `CAo // A` is refused, though no slash lamp is drawn.
   - With `controller /`, `ooo/` is accepted, but `ooo/// top` gets "no controller's signal reaches this lamp". README.md warns only of lamps and feeds.

   Should `/` be forbidden for all three?
5. **A comment swallows rows that end in a bare CR.** If the declarations end in LF, and the drawing is `CAoo+ // top\r    |\r oooo\r`, `map` lists two of the six lamps and exits with 0. Without the comment, it's refused. Such a file is rare, and a comment may hold any text, but some editors show those as three rows. Should a bare CR be refused in a comment too?

## 2027-01-08, at 42e768c
**No bug found.** This review looked where the one above didn't. All of it was tried on the built program:
- 1,000 random chains, each turned and mirrored all eight ways, and once with comments and mixed LF and CR LF. `drop` gave the same answer each time, apart from places.
- 5,000 strips built from a known answer: exactly at the least and most voltage, the limit and the supply's rating, and then one millivolt or microamp past each. Just the right fault was reported.
- 10,000 small corruptions of the files in examples/, and shelf.sketch and sunset.picture cut short at every byte. Nothing crashed, and no refusal came with output. A sketch that's cut short within a strip is read as a shorter strip.
- Decimal commas, exponents, Unicode spaces and line separators, and right-to-left and ambiguous-width names.
- Wrong command lines, file names that start with a dash or aren't UTF-8, a full disk, and a closed standard error. README.md's examples print what it says.
- 12 more large shapes, among them a million crossings, a diagonal, 1,500 controllers, 1,500 supplies on 300,000 feeds, and 1,500 colors. The worst took 3.2 s and 432 MB.

### For the owner to decide
The five above are still open. These too are as documented, but could hurt a user. The worst is first, and a `;` stands for a line break.

6. **`drop` passes a cable that would run hot, if the power has two ways round.** Unlike 1, this takes only one feed.
   ```
   lamp o 1A
   supply A 10A
   controller C
   volts A 5V
   volts o 4.5V 5.5V
   resistance o 0.01ohm
   resistance = 0.2ohm
   resistance - 0.05ohm
   limit - 1A
   drawing:
     A=+
     : :
   C-o-oo
   ```
   It sends the last two lamps' current through the `=` and none through the `-`, and exits with 0. Solved by hand as a circuit, the `-` carries 1.5 A, against a limit of 1 A. Should `drop` warn of a loop in the power wiring?
7. **A power wire that misses its strip hides joined supplies.**
   ```
   lamp o 60mA
   supply A 1A
   supply B 1A
   controller C
   drawing:
        B
        :
   CAooo
   ```
   `load` exits with 0, and the only sign is that B has no lamps. With B's wire one column to the left, where an installer would connect it, `load` reports JOINED and exits with 3. Should a feed that's wired to no lamp be a fault?
8. **DIM TO is offered when the supply would burn the lamps out.** `lamp o 1A; supply A 10A; controller C; volts A 24V; volts o 4.5V 5.5V; resistance o 1mohm; limit o 3A; drawing:; CAoooo` reports HIGH and exits with 3, but ends with `DIM TO: 75%`, which still puts 24 V on 5 V lamps. As in 2, the last line reads like a cure. Should it say which faults dimming leaves?
9. **HOT can leave out the wire that's most at risk.** `lamp o 1A; supply A 30A; controller C; volts A 5V; volts o 4.5V 5.5V; resistance o 1mohm; limit A 7A; limit - 0.5A; drawing:; CAoooooooo-oo` names only the feed's lead, at 10 A against 7 A. The `-` carries four times its limit, and is the reason for `DIM TO: 25%`. Someone who replaces the lead and doesn't run `drop` again is left with it. Should HOT say that there are others?

## Since these reviews
The owner has settled 1, 2, 4, 5 and 6, and README.md gives the rules that mend them. For 8, README.md now says which faults dimming leaves, but `drop`'s output doesn't. 3, 7 and 9 are still open.
