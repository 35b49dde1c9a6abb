// Three steps, wired from the bottom. The top one has its own supply.
lamp o 60mA GRB
supply A 1A
supply B 500mA
controller C

drawing:
          +~B>oooo    // top step
          |
          +-oooooo<A  // middle step
                   |
C-A>------oooooooo-+  // bottom step
