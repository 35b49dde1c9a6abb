# Notes

## Rules that must always hold
1. The lamps on a chain are numbered one after another, in the order that the signal reaches them. Plain cable uses no numbers.
2. Every lamp that I drew gets exactly one number, or the sketch is refused.
3. A strip that is entered against its arrow is refused.
4. Every lamp is charged to its nearest feed along connected power wiring. If no feed is connected to it, it's reported as unpowered.
5. No load is lost or counted twice, and I'm told when a supply has more than it's rated for.
6. Every lamp gets the color at its own position in the picture, and the values come out in wiring order.
7. In a sketch that's accepted, the signal reaches every arrow, and either leaves by its tip or ends there running the way that it points.
8. Supplies are reported as joined just when power wiring connects them, and `load` never exits with 0 then.
9. Every powered lamp's voltage counts each lamp that shares any of its way, once on each shared character.
10. `drop` never exits with 0 if anything is low, high or hot, or `load` fails.
11. Only `drop` needs `volts`, `resistance` and `limit` lines, and correct ones change no other command's answer.
12. Adding a comment at the end of a line of my drawing changes no command's answer, unless the comment goes on after a carriage return, which is refused.
13. Nothing that I write in a comment is taken for a lamp, a feed or wiring.
14. `drop` never keeps silent about wiring whose power has more than one way to go, and whose lamps together draw more than a limit on it.
15. At a DIM TO above 0%, the estimate has nothing low or hot, and no supply overloaded.

## Other rules
- A sketch is refused if its signal loops, two controllers share a chain, a controller is drawn twice, the strip leaves an arrow by any side but its tip, or it has no lamps. Only the first mistake that's found is reported.
- An arrow that no signal reaches, or that ends a chain and turns aside, is reported only if the sketch has no other mistake. Of several, of either kind, the first in reading order is named.
- Arrows are optional. A chain may end in cable, and a controller may have no lamps.
- Signal wiring that has no lamp, controller or arrow isn't checked, so it may split or loop. It still joins supplies if it carries power between their feeds.
- `load`'s message on standard error speaks of joined supplies only if there are some, and of an unpowered lamp or an overload only if there is one.
- Chains are listed in the order that their controllers appear in the drawing, feeds likewise, and supplies in the order that they're declared.
- What's declared needn't be drawn. A supply with no feeds is listed with no load.
- A declared character is one column wide, isn't one that draws wiring, and is declared once. A tab inside a drawing is refused, unless it's at the end of a line, just before a comment or in one.
- The first `//` always starts a comment, so `Coo///` has no stray slash.
- A rating is a whole number of microamps, and nothing is rounded. A load that equals its supply's rating isn't an overload, and no safety margin is added.
- Only `load` and `drop` look at the power, so the other commands work on a sketch with no feeds.
- A comment that goes on after a carriage return is named, at its `//`, before any other mistake in its file. In a picture with no `picture:` line, every line is checked for one, since it may have swallowed that line.
- Other mistakes are looked for in the lines that declare characters, then in the `volts`, `resistance` and `limit` lines from the top, and then in the drawing.
- A voltage, resistance, length or area has no sign or exponent. Its limits are on the number as it's written, so `20000mohm` and `5.0000V` are refused, though `20ohm` and `5V` are fine. A `limit` is read like a rating.
- A lamp with one voltage, or a supply with two, is malformed. A character that's named twice on one line repeats its setting.
- Each character has its own settings, so `#` takes none from `-` or `|`, and `>` none from `<`.
- `drop` asks for the settings of an unpowered lamp and of a feed with no lamps, but not of a character that isn't drawn. `0ohm` counts as a resistance.
- An unpowered lamp draws nothing, so it's never hot and doesn't count toward DIM TO. A voltage that's shown as `0.000 V` is still compared as the negative number that it is.
- A loop counts for UNSURE wherever it is on the stretch, even where it leads to no lamp. A stretch with no feed gets no such line.
- DIM TO allows for every character that's over its limit, and not just those that HOT names.
- `drop`'s message on standard error gives `load`'s causes, and then low, high and hot, each only if it applies.
- A picture is never scaled or cropped. Its blank lines are skipped, a color where there's no lamp is ignored, and a lamp with no color is a mistake.
- A picture may redeclare a standard color, and may write a color with a leading `#`.
