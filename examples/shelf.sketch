// Forty lamps along a shelf, fed from one end by a thin lead.
lamp o 60mA GRB
supply A 3A
controller C

volts A 5V
volts o 4.5V 5.5V
resistance o 5mohm
resistance A 2m 0.5mm2
limit o 2A

drawing:
C-A>oooooooooooooooooooooooooooooooooooooooo
