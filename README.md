# Words They Can Read

A UDP server that gives literacy teachers practice words and sentences, using only the sounds that
their class has learned so far.
