// Plans a tour truck's driving, breaks and rests. C calls each `export fn`.
