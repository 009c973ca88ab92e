# Fading Purple Copies

A deck-building solitaire for the terminal. The only way to gain cards is to duplicate your own, and
every copy loses its faintest line.

    stet build
    tmp/main
