# The response to each pulse
12 57 104
