# Round trip flight picker
A full-screen terminal program that narrows an airline's round trips one choice at a time.
