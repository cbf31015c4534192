// A shared pool that lends whole teams of threads to nested numerical routines.

pub module
