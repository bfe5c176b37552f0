// Decides which of your binary formats a stream holds, from as few leading bytes as it can.

pub module
