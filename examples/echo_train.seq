# A train of 64 echoes, summed echo by echo over a phase cycle of two shots. The second shot's first
# pulse is turned by half a turn, which inverts its echoes, and its weight is -1. So the echoes add
# up, and the receiver's own offset cancels. For more shots, raise r1 by an even number.
        wait 50                 # the processor's head start
        set r1, 2               # shots to go
        set r2, 1000            # amplitude
        set r5, 64              # echoes in a train
        set r6, 1               # this shot's sign
shot:   weight r6
        phase r3
        pulse r2, 4             # tip the spins over
        phase 0x40000000        # the refocusing pulses are the same in every shot
        wait 6
        set r4, 0               # the echo's number, which is its bin
echo:   pulse r2, 8             # refocus the spins
        wait 4
        acquire r4, 8
        wait 4
        add r4, r4, 1
        bne r4, r5, echo
        wait 10000              # let the sample relax
        xor r3, r3, 0x80000000  # half a turn
        sub r6, r0, r6
        sub r1, r1, 1
        bne r1, r0, shot
        halt
