# Each pass takes the processor 9 ticks, but the timeline only 6, so the head start runs out.
        wait 20
        set r1, 1000
again:  mul r2, r1, 3
        pulse r2, 6
        sub r1, r1, 1
        bne r1, r0, again
        halt
