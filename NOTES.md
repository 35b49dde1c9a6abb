# Notes

## Rules that must always hold
1. The lamps on a chain are numbered one after another, in the order that the signal reaches them. Plain cable uses no numbers.
2. Every lamp that I drew gets exactly one number, or the sketch is refused.
3. A strip that is entered against its arrow is refused.
4. Every lamp is charged to its nearest feed along connected power wiring. If no feed is connected to it, it's reported as unpowered.
5. No load is lost or counted twice, and I'm told when a supply has more than it's rated for.
6. Every lamp gets the color at its own position in the picture, and the values come out in wiring order.
7. In a sketch that's accepted, the signal reaches every arrow, and either leaves by its tip or ends there running the way that it points.
8. Supplies are reported as joined just when power wiring connects them, and `load` never exits with 0 then.

## Other rules
- A sketch is refused if its signal loops, two controllers share a chain, a controller is drawn twice, the strip leaves an arrow by any side but its tip, or it has no lamps. Only the first mistake that's found is reported.
- An arrow that no signal reaches, or that ends a chain and turns aside, is reported only if the sketch has no other mistake. Of several, of either kind, the first in reading order is named.
- Arrows are optional. A chain may end in cable, and a controller may have no lamps.
- Signal wiring that has no lamp, controller or arrow isn't checked, so it may split or loop. It still joins supplies if it carries power between their feeds.
- `load`'s message on standard error speaks of joined supplies only if there are some, and of an unpowered lamp or an overload only if there is one.
- Chains are listed in the order that their controllers appear in the drawing, feeds likewise, and supplies in the order that they're declared.
- What's declared needn't be drawn. A supply with no feeds is listed with no load.
- A declared character is one column wide, isn't one that draws wiring, and is declared once. A tab inside a drawing is refused.
- A rating is a whole number of microamps, and nothing is rounded. A load that equals its supply's rating isn't an overload, and no safety margin is added.
- Only `load` looks at the power, so the other commands work on a sketch with no feeds.
- A picture is never scaled or cropped. Its blank lines are skipped, a color where there's no lamp is ignored, and a lamp with no color is a mistake.
- A picture may redeclare a standard color, and may write a color with a leading `#`.
