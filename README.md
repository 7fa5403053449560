# tourplan

A library for C programs that lays out a tour truck's driving, breaks and sleep between concerts.
