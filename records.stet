// A file system core that makes its tables of file records as they're needed.

pub module
