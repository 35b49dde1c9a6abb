# Notes

## Rules that must always hold
1. Every lamp that's drawn gets exactly one number, or the sketch is refused. A chain's lamps are numbered one after another, in the order that the signal reaches them, and plain cable uses no numbers.
2. In a sketch that's accepted, the signal reaches every arrow, never enters one by its tip, and either leaves by its tip or ends there running the way that it points.
3. Every lamp is charged to its nearest feed along connected power wiring, or is reported as unpowered if there's none. No load is lost or counted twice, and a supply that has more than its rating is reported.
4. Supplies are reported as joined just when power wiring connects them, and `load` never exits with 0 then.
5. Every powered lamp's voltage counts each lamp that shares any of its way, once on each shared character.
6. `drop` never exits with 0 if anything is low, high or hot, or `load` fails.
7. `drop` never keeps silent about wiring whose power has more than one way to go, and whose lamps together draw more than a limit on it.
8. At a DIM TO above 0%, the estimate has nothing low or hot, and no supply overloaded.
9. Every lamp gets the color at its own position in the picture, and the values come out in wiring order.
10. Nothing in a comment is taken for a lamp, a feed or wiring. Adding one at the end of a line of the drawing changes no command's answer, unless the comment goes on after a carriage return, which is refused.

## Other rules
### Declarations
- What's declared needn't be drawn.
- A declared character is one column wide, isn't one that draws wiring, and is declared once.
- A current is a whole number of microamps, and is never rounded. It may have a sign or an exponent, as in `+60mA` or `1e0A`, but can't be negative. That goes for a `limit` as well as a rating.
- A voltage, resistance, length or area has no sign or exponent, so `+5V` is refused. Its limits are on the number as it's written, so `20000mohm` and `5.0000V` are refused, though `20ohm` and `5V` are fine.
- A character that's named twice on one line repeats its setting, and is refused.

### Drawings
- A sketch is refused if its signal loops, two controllers share a chain, a controller is drawn twice, or it has no lamps.
- Arrows are optional. A chain may end in cable, and a controller may have no lamps.
- Signal wiring that has no lamp, controller or arrow isn't checked, so it may split or loop.
- A tab inside a drawing is refused, unless it's at the end of a line, just before a comment or in one.

### Which mistake is named
- Only the first mistake that's found is reported.
- A comment that goes on after a carriage return is named, at its `//`, before any other mistake in its file. In a picture with no `picture:` line, every line is checked for one, since it may have swallowed that line.
- Other mistakes are looked for in the lines that declare characters or have an unknown first word, then in the `volts`, `resistance` and `limit` lines from the top, and then in the drawing.
- An arrow that no signal reaches, or that ends a chain and turns aside, is reported only if the sketch has no other mistake. Of several, of either kind, the first in reading order is named.

### Power
- Only `load` and `drop` look at the power, so the other commands work on a sketch with no feeds.
- A load that equals its supply's rating isn't an overload, and no safety margin is added.
- `drop` asks for the settings of an unpowered lamp and of a feed with no lamps too. `0ohm` counts as a resistance.
- An unpowered lamp draws nothing, so it's never hot and doesn't count toward DIM TO.
- A loop counts for UNSURE wherever it is on the stretch, even where it leads to no lamp.

### Reports
- Chains are listed in the order that their controllers appear in the drawing, feeds likewise, and supplies in the order that they're declared. A supply with no feeds is listed with no load.
- With exit code 3, the message on standard error gives just the causes that apply, in this order: an unpowered lamp or an overload, joined supplies, and then for `drop` low, high and hot.

### Pictures
- A picture is never scaled or cropped. Its blank lines are skipped, a color where there's no lamp is ignored, and a lamp with no color is a mistake.
- A picture may redeclare a standard color, and may write a color with a leading `#`.
