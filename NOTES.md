# Notes

## Open questions
SPEC.md is a short brief, so the file formats and commands in README.md are our own. These choices are the likeliest to need the owner's word.
- **Should an arrow that says nothing about its strip be refused?** For now it's accepted, so a strip that's marked in one of these ways can be wired backward with no warning. Refusing them would also refuse an arrow on a power wire, as in `A=>=`, unless that's let off.
  - No signal reaches it, as with `<---` drawn beside a strip and not joined to it.
  - It ends a chain and turns aside, as in `Cooo^` or with a `<` under the last lamp.
- **Should joined supplies be reported?** For now `CAoooB`, which wires the outputs of A and B together, passes. The alternative is a warning unless a `~` or `!` parts them.
- **Which feed gets a lamp that is equally near to two?** For now, the one that comes first in the drawing, read line by line. The lamp's load isn't split, so a wall can pass while its mirror image is overloaded.
- **What is "nearest"?** For now, the fewest characters along the wiring. A sketch has no lengths in metres.
- **Are ratings currents or watts?** For now, currents. A sketch has no voltages, so nothing notices a 5 V lamp on a 12 V supply.
- **Is a lamp that no controller reaches an error?** For now it is, since it could have no number.

## Rules that must always hold
1. The lamps on a chain are numbered one after another, in the order that the signal reaches them. Plain cable uses no numbers.
2. Every lamp that I drew gets exactly one number, or the sketch is refused.
3. A strip that is entered against its arrow is refused.
4. Every lamp is charged to its nearest feed along connected power wiring. If no feed is connected to it, it's reported as unpowered.
5. No load is lost or counted twice, and I'm told when a supply has more than it's rated for.
6. Every lamp gets the color at its own position in the picture, and the values come out in wiring order.

## Other rules
- A sketch is refused if its signal loops, two controllers share a chain, a controller is drawn twice, the strip leaves an arrow by any side but its tip, or it has no lamps. Only the first mistake that's found is reported.
- Arrows are optional. A chain may end in cable, or in an arrow that points any way but back, and a controller may have no lamps.
- Signal wiring that has no lamp and no controller isn't checked, so it may split or loop, and its arrows may point any way.
- Chains are listed in the order that their controllers appear in the drawing, feeds likewise, and supplies in the order that they're declared.
- What's declared needn't be drawn. A supply with no feeds is listed with no load.
- A declared character is one column wide, isn't one that draws wiring, and is declared once. A tab inside a drawing is refused.
- A rating is a whole number of microamps, and nothing is rounded. A load that equals its supply's rating isn't an overload, and no safety margin is added.
- Only `load` looks at the power, so the other commands work on a sketch with no feeds.
- A picture is never scaled or cropped. Its blank lines are skipped, a color where there's no lamp is ignored, and a lamp with no color is a mistake.
- A picture may redeclare a standard color, and may write a color with a leading `#`.
