# lightstrip
`lightstrip` is for people who install strips of individually controlled lights. You draw in plain text how the strips run around a wall or a staircase, and it tells you which number each lamp answers to and whether the power is enough.

It has five commands, and each reads such a drawing from a file, called a *sketch*.

| Command | What it does |
|-|-|
| `lightstrip numbers SKETCH` | It shows the number that each lamp answers to. |
| `lightstrip load SKETCH` | It totals the load on each power feed and supply, and reports unpowered lamps, overloads and supplies that are wired together. |
| `lightstrip drop SKETCH` | It does what `load` does, and also estimates whether a lamp gets the wrong voltage or a wire runs hot. |
| `lightstrip map SKETCH` | It writes each lamp's position, as CSV. |
| `lightstrip paint SKETCH PICTURE` | It turns a text picture into each lamp's color values, in wiring order, as CSV. |

## An example
This is examples/stairs.sketch. The signal starts at controller `C` and follows the cable up three steps. Each `o` is a lamp, and each `A` or `B` is a *feed*, where that supply's power comes in.

```
// Three steps, wired from the bottom. The top one has its own supply.
lamp o 60mA GRB
supply A 1A
supply B 500mA
controller C

drawing:
          +~B>oooo    // top step
          |
          +-oooooo<A  // middle step
                   |
C-A>------oooooooo-+  // bottom step
```

Build the program in this folder with `stet build -o tmp/lightstrip`, and ask for the lamps' numbers:

```
$ tmp/lightstrip numbers examples/stairs.sketch
controller  lamps  numbers
C              18  0-17

The grid is 8 wide and 3 high.
             14 15 16 17
       13 12 11 10  9  8
  0  1  2  3  4  5  6  7
```

Then check the power. `8:13` is a line and a column of the sketch's file, and `C:14-17` is lamps 14 to 17 of controller C.

```
$ tmp/lightstrip load examples/stairs.sketch
feed  at        load  lamps  numbers
B     8:13   0.240 A      4  C:14-17
A     10:20  0.720 A     12  C:2-13
A     12:3   0.120 A      2  C:0-1

supply     load   rating  status
A       0.840 A  1.000 A  0.160 A to spare
B       0.240 A  0.500 A  0.260 A to spare
```

## Before you rely on an answer
The checks of the power have four limits that matter on a real wall. "Voltage drop", below, explains the settings and the findings that they name.
- **Wiring with no `resistance` loses nothing, and a character with no `limit` is never hot.** `drop` doesn't say what it left unchecked. Each character needs its own settings, so `#` and `+` take none from `-` or `|`, and `>` takes none from `<`.
- **A feed that misses its strip is no fault in itself.** It shows as `none` in the `numbers` column, so look for that. If you connect it on the wall, it may join supplies that the sketch kept apart.
- **Dimming doesn't cure `HIGH`.** A report may end with `DIM TO` while a supply's voltage is still too much for its lamps.
- **`HOT` names one character for each feed.** Others may be over their limits too, so run `drop` again after you mend it.

## Sketches
These lines stand above `drawing:`, and each gives a meaning to one character of your choice.

| Line | Declares |
|-|-|
| `lamp o 60mA` or `lamp o 60mA GRB` | A kind of lamp, the most that it draws, and its channel order, which is RGB unless you say. |
| `supply A 2.5A` | A power supply and its rating. Each `A` in the drawing is a feed from it. |
| `controller C` or `controller C from 100` | A controller, and the number of its first lamp, which is 0 unless you say. |

In the drawing, neighbors are joined if each connects on the side that faces the other. So leave a gap between runs that shouldn't touch.

| Character | Is | Connects | Carries |
|-|-|-|-|
| a lamp or a feed | | on all four sides | signal and power |
| a controller | | on all four sides | signal |
| `-` `\|` | plain cable | at its ends | signal and power |
| `+` | a corner or a joint | on all four sides | signal and power |
| `>` `<` `^` `v` | a direction arrow, which may be on a corner | on all four sides | signal, which leaves by its tip, and power either way |
| `#` | two cables that cross | straight through | signal and power |
| `=` `:` | power wire, across and down | at its ends | power |
| `~` `!` | cable with its power cut, across and down | at its ends | signal |

An arrow marks only the signal's direction, so draw it in line, as part of its strip. It may turn a corner if the chain goes on from its tip, and may end a chain if it points straight on. These are mistakes:
- An arrow that no controller's signal reaches, such as `<---` beside a strip, or one on a power wire, as in `A=>=`.
- An arrow that ends a chain and turns aside, as in `Cooo^`.

A lamp that no controller's signal reaches is a mistake too.

The signal can't split. Put a feed in line, as above, or bring it in from the side by power wire:

```
      A
      :
C>oooooooo
```

## Loads
Each lamp is charged to the feed that's the fewest characters away along wiring that carries power. A tie goes to the feed that's first in the drawing. Ratings are currents, and only `drop` looks at voltages.

Wiring two supplies' outputs together, as in `CAoooB`, can damage them. Supplies are *joined* when wiring that carries power connects a feed of one to a feed of another, even with no lamp on it. Several feeds of one supply are fine, and a controller, a `~` or a `!` parts two supplies. `load` ends its report with a line for each connected stretch of power wiring that joins supplies, and exits with 3:

```
JOINED: A at 6:2, B at 6:6
```

A line names each supply once, at its first feed on that stretch. Those feeds are in reading order, and the lines are in the order of their first feeds.

## Voltage drop
A strip can pass `load` and still be dark at its far end, or too hot at its near one. `drop` checks for both. This is examples/shelf.sketch:

```
// Forty lamps along a shelf, fed from one end by a thin lead.
lamp o 60mA GRB
supply A 3A
controller C

volts A 5V
volts o 4.5V 5.5V
resistance o 5mohm
resistance A 2m 0.5mm2
limit o 2A

drawing:
C-A>oooooooooooooooooooooooooooooooooooooooo
```

```
$ tmp/lightstrip drop examples/shelf.sketch
feed  at       load  lamps  numbers
A     13:3  2.400 A     40  C:0-39

supply     load   rating  status
A       2.400 A  3.000 A  0.600 A to spare

feed  at     lowest  lamp
A     13:3  4.418 V  C:39

LOW: C:17-39 at 13:22
HOT: 13:5 carries 2.400 A, limit 2.000 A
DIM TO: 83%
```

**This is an estimate.** It has each lamp draw all of its current from one feed, by one way, but real current takes every way that it can. An `UNSURE` line, described below, says where that could break a limit.

These lines may stand anywhere above `drawing:`. Each names one or more characters that carry power, written together, and a character gets each setting at most once. Every command checks them, but only `drop` needs them, and correct ones change no other command's answer.

| Line | Declares |
|-|-|
| `volts AB 5V` | Supplies' voltage. `drop` needs it for each feed that's drawn. |
| `volts o 4.5V 5.5V` | The least and most that lamps work on. `drop` needs them for each lamp that's drawn. |
| `resistance o 15mohm` or `resistance o 0.015ohm` | What each such character adds, out and back. A feed's stands for its lead. `drop` needs it for each lamp that's drawn, and otherwise the default is none. |
| `resistance -\| 0.5m 1.5mm2` | The same for copper cable: 0.035 × length ÷ area ohms, rounded up to a micro-ohm. |
| `limit o= 5A` | The most current that each such character may carry. The default is no limit. |

Numbers other than currents run from 0 to 10000, with at most three decimals.

Each lamp draws its rating from the feed that `load` charges it to, by the *way* with the fewest characters, which includes the feed and the lamp. Between equal ways, each step back from the lamp is to the first neighbor in reading order that's one step nearer that feed. A character carries the ratings of all the lamps whose ways include it, and each cable of a `#` counts separately. A lamp's voltage is its supply's, less resistance × current for each character on its way. Exact values are compared, but a voltage is shown rounded down to the millivolt, or as `0.000 V` if it's negative.

`drop` prints `load`'s report, and then each feed's lowest lamp, which in a tie is the first in wiring order. Its findings come last, in this order. `LOW`, `HIGH` and `HOT` make it exit with 3:

| Line | Gives |
|-|-|
| `LOW` | A run of lamps that get less than their least. |
| `HIGH` | A run of lamps whose supply's own voltage is above their most. An unpowered lamp is neither low nor high. |
| `HOT` | The character on one feed's ways that's the most amps over its limit, or the first in reading order if there's a tie. |
| `UNSURE` | A connected stretch of power wiring that has two or more feeds, or one feed and a loop, and whose lamps' ratings add up to more than the lowest `limit` of any character on it, even one on no lamp's way. |
| `DIM TO` | The highest whole percentage of all lamps' ratings at which nothing would be low or hot and no supply overloaded, or 0% if there's none. It appears just when there's one of those three faults. Dimming cures only those three, and does nothing for lamps that are high or unpowered, or for joined supplies. |

An `UNSURE` line gives the stretch's first feed in reading order, that sum and that limit, and the lines are in the order of those feeds. A cable that only crosses itself at a `#` is no loop.

```
UNSURE: the wiring fed at 10:2 may share 5.000 A unevenly, lowest limit 3.000 A
```

The sum is a worst case, in which one character carries the current of all the lamps. So the line is only a warning, and doesn't change the exit code, standard error or `DIM TO`. For a definite answer, cut the power between feeds, and in loops, with `~` or `!`.

## Positions and pictures
The *grid* is the drawing without the lines and columns that hold no lamp. A position's x and y count from 0 at its top left. `map` gives each lamp's position there, and its line and column in the sketch:

```
$ tmp/lightstrip map examples/stairs.sketch | head -n 3
controller,number,x,y,line,column
C,0,0,2,12,11
C,1,1,2,12,12
```

A picture has the grid's size, with a character for each position. `r`, `g`, `b`, `c`, `m`, `y` and `w` are red, green, blue, cyan, magenta, yellow and white, and `.` is off. A space will do where there's no lamp. To use other colors, declare them above a line that says `picture:`, as examples/sunset.picture does:

```
color o ff8800
picture:
    yyyy
  oooooo
rrrrmmbb
```

`paint` prints each lamp's three values, from 0 to 255, in that lamp's channel order. So red is `0,255,0` for a GRB lamp:

```
$ tmp/lightstrip paint examples/stairs.sketch examples/sunset.picture | head -n 3
controller,number,first,second,third
C,0,0,255,0
C,1,0,255,0
```

## Comments
The first `//` on a line starts a comment anywhere in a sketch, above `drawing:` or beside the drawing. A comment needs no space before it, runs to the end of its line and may hold any text, with one exception below. None of it is drawn or printed, and nothing connects to it. A single slash starts no comment, and a picture's rows have none.

In the drawing, a line with only a comment is an empty line. It parts the wiring above it from the wiring below it, and counts in line numbers.

Lines end in LF or CR LF. Some editors also break a line at a bare carriage return, so a comment could swallow what looks like the next line. A comment is therefore refused if a carriage return in it is followed on that line by anything but spaces, tabs and carriage returns. That goes for the comments among a picture's colors too.

So that `//` has one meaning, `/` can't be declared as a lamp, a supply or a controller. A picture may use it for a color.

## Exit codes
| Exit code | Meaning |
|-|-|
| 0 | All is well. |
| 1 | The sketch or the picture has a mistake, and there's no output. |
| 2 | The command line is wrong, a file can't be read as UTF-8, or the output can't be written. |
| 3 | `load` printed its report, and a lamp is unpowered, a supply is overloaded or supplies are joined. Or `drop` printed its report, and found one of those, or something low, high or hot. |
| 141 | The output's reader stopped early, as `head` does. There's no message, and `load` and `drop` give no verdict. |

## What's proved, and what's tested
In short, the working out is proved, and reading the files and wording the answers are only tested. Once a sketch has been read, it's proved that each lamp gets the right number, position, feed and color, that the loads and the estimated voltages add up, and that `load` and `drop` never exit with 0 if they find a fault. Which lamp is shown as a feed's lowest, and which character as its `HOT` one, is only tested. No proof says that `drop`'s estimate matches a real wall.

### Proved
Apart from the rule on comments, these cover what happens after the files are read and before the answer is put into text. A *piece* is one drawn character, or one cable of a `#`.
- **Comments.** A line is cut at its first `//`, and every piece comes from a character before that cut. Adding a comment leaves the same text before the cut, unless the line ended in a slash that the comment touches. The check of comments fails just when one goes on after a carriage return.
- **Joins.** Two pieces are joined, for the signal or for power, just when they're neighbors, both carry it, and each connects on the side that faces the other.
- **Chains.** Each controller has one chain, which follows the signal wiring to its end. It never splits, loops or meets another chain. It never enters an arrow by its tip, or leaves one any other way. Every lamp is on exactly one chain.
- **Arrows.** Every arrow is on a chain, and one that ends a chain points the way that the signal runs. Of the arrows that break these two rules, the first in reading order is the one that's found. The wiring is refused only if it breaks a rule for arrows or for chains.
- **Numbers.** A chain's lamps are numbered consecutively in the signal's order, and nothing else uses a number. No two lamps have the same controller and number.
- **Order.** `load`, `drop`, `map` and `paint` work from a list that has each lamp once. For `map` and `paint` it's in wiring order, with the chains in the order that their controllers are drawn.
- **Positions.** The grid has just the lines and columns that hold a lamp, in order, and a lamp's position is its own line and column there. No two lamps share one.
- **Feeds.** Each lamp is charged to its nearest feed along the power wiring, or to the first in the drawing if there's a tie. It's counted as unpowered just when no feed is wired to it.
- **Loads.** A feed's load is the sum of its lamps' ratings. Each feed's supply is listed once, with the sum of its feeds' loads. The supplies' loads and what's unpowered add up to the ratings of all the lamps drawn.
- **Joined supplies.** Each stretch of power wiring that has feeds of two or more supplies is listed once, and no other is. Its entry names each of those supplies at its first feed there. The feeds and the entries are in reading order.
- **Load's verdict.** Its check passes just when no lamp is unpowered, no supply is over its rating and no supplies are joined. `load` can't exit with 0 otherwise.
- **Ways.** A powered lamp's way runs from the feed that it's charged to, has the fewest characters, passes through no piece twice, and settles ties as above. Each piece carries the ratings of just the lamps whose ways include it.
- **Voltages.** Every powered lamp's voltage counts each lamp that shares any of its way, once on each shared character. The estimate is refused just when a lamp or a feed has no `volts`, or a lamp has no `resistance`, and the first such piece is the one that's found.
- **Drop's faults.** Just the lamps that are low or high are listed as such. A piece that's listed as hot is over its limit, and is listed with the right place, current and limit.
- **UNSURE.** A stretch is listed just when it has two feeds, or a feed and a loop, and its lamps' ratings add up to more than a limit on it. A loop is three or more different pieces, each joined to the next, and the last to the first. Each stretch is listed once, in order, with its first feed, that sum and its lowest limit.
- **DIM TO.** It's worked out just when something is low or hot, or a supply is overloaded. It's the highest whole percentage at which none of those would be so, or 0 if there's none.
- **Drop's verdict.** Its check passes just when nothing is low, high or hot. `drop` can't exit with 0 unless that check and `load`'s both pass.
- **Colors.** A picture is painted just when it has the grid's size and a color for every lamp. Each lamp gets the color at its position, in its own channel order.
- **Results.** No result is printed for a sketch or a picture that's refused. A command exits with 0 only if it took all of its steps and passed their result on to be printed.

The proofs about `drop` are about its estimate, so real wiring can run hot though `drop` passes it. Where the power has more than one way to go, one of them may carry much more than it's charged with, which is what `UNSURE` warns of. The voltages there are estimates too, and get no warning of their own.

It's also proved that following the chains, numbering and placing the lamps, and picking their colors can't crash, short of running out of memory. That the rest of each command doesn't crash is only tested, so the other proofs cover the runs that don't.

### Only tested
Tests check these things, and no proof covers them:
- Reading the files: that well-formed ones are accepted, that no lamp or other drawn character is skipped, and that each character gets the right meaning, place, rating and settings. Every pair of neighboring characters is tried against the table above.
- That the commands' answers are the same with comments as without, that every comment in a file gets that check for carriage returns, and that `/` can't be declared in a sketch.
- That `drop`'s table shows each feed's lowest lamp and its voltage, that every feed with a hot piece gets a HOT line for its worst one, and the order of those rows.
- The text that each command prints, and the wording and place of each mistake.
- That a command exits with 0 when all is well, and which code it gives when it isn't.

The tests lay random walls, with one or two controllers, crossings, loops of power wiring, comments and lamps that touch, and compare what all five commands print with a model. They also run a wall of a million lamps, on which each command takes about a second or less.

## Working on the code
Run `stet prove --thorough` for the proofs, and `stet test --thorough --scripts` for the tests. NOTES.md has the rules that a change has to keep.

| Job | Modules in src/ |
|-|-|
| Running a command | main |
| Reading the files | sketch, declarations, legend, settings, units, picture, source |
| Numbering and placing the lamps | layout, wiring, routes, arrows, grid |
| Tracing the power | power_circuit, nearest, stretches |
| `load` | loads, joined_supplies |
| `drop` | drop_check, ways, estimate, drops, unsure |
| `paint` | paint |
| Writing the answers | reports, exports |

A module's own tests stand beside it, and its longer proofs are in src/proofs/. A test of what a command prints goes in src/commands/, and runs it by the helper `lightstrip` in runner.tests. src/model.tests tries random walls against the models in src/model/, and the scripts in test/ run the built program.
