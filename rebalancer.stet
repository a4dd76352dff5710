// Respreads the time that a runner has lost over the kilometres that are still to run.

pub module

must be proved
