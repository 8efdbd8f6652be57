# dock
A layout of split panes and tab groups, as a library for a program in C.
