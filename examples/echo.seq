# A spin echo, averaged over two shots whose first pulses have opposite phases.
# For more shots, raise r1.
        wait 50                 # the processor's head start
        set r1, 2               # shots to go
        set r2, 1000            # amplitude
        freq 0x01000000         # one turn in 256 ticks
shot:   phase r3
        pulse r2, 32            # tip the spins over
        wait 464
        rotate 0x40000000       # a quarter turn
        pulse r2, 64            # refocus them
        wait 416
        measure r0, 96          # listen for the echo, and ignore the result
        wait 10000              # let the sample relax
        xor r3, r3, 0x80000000  # half a turn
        sub r1, r1, 1
        bne r1, r0, shot
        halt
