// Lays out dockable panes for a program in C, which keeps the windows and the mouse.
