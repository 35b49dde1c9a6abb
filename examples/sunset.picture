color o ff8800
picture:
    yyyy
  oooooo
rrrrmmbb
