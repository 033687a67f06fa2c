# Upload Only the Highlights

A TCP server that turns a netball scorer's marked moments into the smallest stretches of footage to request from courtside phones, and assembles the clips.
