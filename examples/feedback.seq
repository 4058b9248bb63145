# Raises the amplitude until the response reaches 100. The processor can't work ahead of a
# measurement that it branches on, so each pass needs a wait of at least 5 ticks.
        set r2, 100             # the response that's wanted
        wait 20
again:  add r1, r1, 250
        pulse r1, 40
        measure r3, 60
        wait 8
        blt r3, r2, again
        halt
